# channel   qualification that its officer needs
gas-north   gas
gas-south   gas
fire        fire
hoist       shaft
