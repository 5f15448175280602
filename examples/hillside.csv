grave,saucer brooch,amber bead,spearhead,shield boss,claw beaker,silver pin
G3,,,x,x,,
G7,x,x,,,,
G12,,,,x,x,x
G15,x,,,,,
G18,,x,x,,,
G21,,,,,x,
G24,,x,x,,,
G30,,,,x,x,x
G31,,,,x,x,
