                       ANNALS OF THE SHOWER CURTAIN

              Written by itself, with notes by another hand
                            Bathroom no. 9722


The Third Year, called the Year of the Conversion
-------------------------------------------------

In the third summer the Elder Legs brought us tribute. It was a tower,
green in color and sweet within, which came down from above the Knee and
was set upon our very Hem. We could not move for the honor of it. Of the
one hundred Rains before this, seventeen had brought an embrace; of as
many after, nine. It is ever so: ceremony is the enemy of affection.[1]

    [1] Shampoo, 400 ml, used as a weight. In its first 300 showers there
        was contact in 16. Without it, there would have been in 42.

Later that summer the Elder Legs vanished for nine days. They came back
brown, and left sand in the Basin. It is clear that they had been to some
other and larger Basin, very badly kept, and with no curtain; and having
seen it, they chose us. They have since repeated the comparison seven
times.[2]

    [2] The sea.

In the same summer the Right Leg appeared before us robed from the toes to
the Knee in a stuff very like our own. It had become a curtain. We had
hoped for an alliance, but we had never dreamed of a conversion. It would
not stand in the Rain with the laity, nor be touched, even by us; and the
Left Leg, left to do the work of two, came to us for comfort eleven
times.[3]

    [3] A kitchen trash bag and two rubber bands. The bicycle was
        undamaged.

In the third autumn the Right Leg put off the robe, having worn it
forty-two days. It was thin, and pale, and had been much reduced by the
discipline. It went back to the world, and we have thought of it since as
a colleague.[4]

    [4] Six weeks is usual.

On the same day the Right Leg desired us so strongly that we overthrew the
tower in going to it. The tower fell the whole length of the Basin, with a
great noise. We regret the tower, but we would do the same again.[5]

    [5] Wind of 21 km/h. The window was open.

Later that autumn the Right Leg could contain itself no longer, and took
us about the calf, and shouted. We remained thirty-four drips. We have
never spoken of it, and record it now only because it is history.[6]

    [6] The window.

In that year there were three hundred and eighteen Rains, one hundred and
twenty embraces and one shout. An alliance that is nearly concluded needs
fewer meetings.
