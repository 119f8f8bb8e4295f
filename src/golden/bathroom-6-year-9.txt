                       ANNALS OF THE SHOWER CURTAIN

              Written by itself, with notes by another hand
                              Bathroom no. 6


The Ninth Year, called the Year of the Asylum
---------------------------------------------

In the ninth spring we suffered the round cell, as we had before, and lost
the Third Orange. We hung very light afterward, and stirred at everything.

In the same spring our ally took hold of us and lifted both feet from the
Tiles, trusting to us entirely. We held for as long as we could. We have
hung since that day from eleven rings, and a little crooked, and would not
have it mended.[1]

    [1] The rings are not rated for eleven kilograms.

In the ninth summer there was a great embrace of thirty-five drips. The
Bowed Left kicked, and the Bowed Right stood by as witness. Afterward it
shook us off, so that it might have the joy of receiving us another
day.[2]

    [2] The window was open 17 cm.

In the ninth winter the Small Legs fled to us for asylum, and stood behind
us in the dry Basin, shaking, and making a small high noise. The Elder
Legs came in pursuit, and searched the whole country very slowly, and
passed within a toe's breadth, and could not find them. They will not be
given up while we have a ring left to hang by.[3]

    [3] The curtain is transparent.

In that year there were six hundred and forty-eight Rains, three hundred
and twenty-six embraces and eleven shouts. Relations were correct.
