# No Channel Left Unwatched

A mine's message broker, which keeps a qualified officer responsible for every safety channel.
