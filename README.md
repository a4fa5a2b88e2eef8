# The Price of Bridges
A terminal game. Carry cheese around a river delta where rival trolls set their tolls by watching which crossings you're willing to use.
