# Tonight's Split Stage Tracks

A TCP console that divides absent performers' duties among a musical's remaining cast.
