# channel   qualification that its officer needs   time to acknowledge an alarm, if any
gas-north   gas
gas-south   gas
fire        fire                                   5m
hoist       shaft
