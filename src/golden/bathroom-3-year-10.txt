                       ANNALS OF THE SHOWER CURTAIN

              Written by itself, with notes by another hand
                              Bathroom no. 3


The Tenth Year, called the Year of the Asylum
---------------------------------------------

In the tenth spring the Small Legs fled to us for asylum, and stood behind
us in the dry Basin, shaking, and making a small high noise. The Elder
Legs came in pursuit, and searched the whole country very slowly, and
passed within a toe's breadth, and could not find them. We had not before
been trusted with a secret, and we did not stir.[1]

    [1] The curtain is transparent.

In the tenth autumn a flat packet was stood upon the Tiles, against the
wall. Through its side we could see twelve holes, and a Hem. We came in
such a packet ourselves. We call it the Pretender. We have addressed no
remark to it, and we bear it no ill will; it is very young, and has been
folded a long time.[2]

    [2] Polyester, with a pattern of whales, $14.99.

In the tenth winter we were received by the Left Leg for thirty-one drips,
from the ankle to the Knee. It shouted. No terms were proposed. We think
it was too much moved.[3]

    [3] The window has a latch, which works.

Before that winter was out the Left Leg sought our embrace, and before
that Rain was over the Right Leg had sought it also. We feared a war
between them. But we had shown no favor to either, and they were seen to
leave the Basin together.[4]

    [4] Window.

In that year there were six hundred and fifty-nine Rains, two hundred and
thirty-one embraces and thirteen shouts. We hung as before.
