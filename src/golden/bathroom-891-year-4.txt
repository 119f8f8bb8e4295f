                       ANNALS OF THE SHOWER CURTAIN

              Written by itself, with notes by another hand
                             Bathroom no. 891


The Fourth Year, called the Year of the Conversion
--------------------------------------------------

In the fourth spring we were deposed. We were taken down from our rings,
and shut in a round cell with two towels, and there drowned and whirled
about for a long time. We confessed nothing. By evening we were restored,
but of the Black, who had held six parts in ten of our Hem, not one came
back with us.[1]

    [1] Warm cycle. It came out 52 g lighter.

In the fourth summer the Right Leg appeared before us robed from the toes
to the Knee in a stuff very like our own. It had become a curtain. We had
hoped for an alliance, but we had never dreamed of a conversion. It would
not stand in the Rain with the laity, nor be touched, even by us; and the
Left Leg, left to do the work of two, came to us for comfort once.[2]

    [2] A kitchen trash bag and two rubber bands. The bicycle was
        undamaged.

Later that summer there began the Long Silence. For fifty-nine days, and
through forty-nine Rains, no leg sought us. We hung straight, and went
over all that had passed, and could not discover our offense.[3]

    [3] The precautions were working. Without them there would have been
        contact in 11 of these 49 showers.

Before that summer was out the Elder Legs vanished for thirteen days. They
came back brown, and left sand in the Basin. It is clear that they had
been to some other and larger Basin, very badly kept, and with no curtain;
and having seen it, they chose us. They have since repeated the comparison
five times.[4]

    [4] The sea.

Later that summer the Right Leg came back from a journey without the robe,
in which we had seen it forty-two days. It was thin, and had been much
reduced by the discipline. It had found, as we could have told it, that
there is more to the calling than the dress.[5]

    [5] Six weeks is usual.

In the same summer two new legs appeared, short, and stout in the calf,
whom we call the Stout Legs. They came on two days together, and were gone
for five, and came again. We can think of only one reason why strangers
should make such a journey so regularly, and we were humbled by it.[6]

    [6] Ms. Mbeki. A second toothbrush is recorded from September 9.

In the fourth autumn the Long Silence was ended by the Left Leg, which
took us back without explanation, and kicked. We asked for none.[7]

    [7] The window.

Before that autumn was out one of our three jewels, which had for some
time been weeping brown, fell from the Hem and went down the Drain.
Nothing that has gone that way has sent back any report.[8]

    [8] Rust.

Later that autumn the Stout Left made its submission, and stood quite
still. It came straight to us, with the frankness of one that has not been
told our customs.[9]

    [9] Someone opened the door to ask Ms. Mbeki a question.

In the fourth winter we crossed the Basin at the urgent request of the
Stout Right, which shouted at the sight of us. It kept us twenty-eight
drips. No terms were proposed. We think it was too much moved.[10]

    [10] The editor has repeated this shower with the window shut. Nothing
         happens.

In that year there were three hundred and seventy-seven Rains, one hundred
embraces and thirty-seven shouts. Neither side gave ground.
