grave,styles
G3,spearhead,shield boss
G7,saucer brooch,amber bead
G12,shield boss,claw beaker,silver pin
G15,saucer brooch
G18,amber bead,spearhead
G21,claw beaker
G24,amber bead,spearhead
G30,shield boss,claw beaker,silver pin
G31,shield boss,claw beaker
