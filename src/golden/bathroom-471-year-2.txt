                       ANNALS OF THE SHOWER CURTAIN

              Written by itself, with notes by another hand
                             Bathroom no. 471


The Second Year, called the Year of the Long Rains
--------------------------------------------------

In the second summer there began the Long Silence. For forty-four days,
and through forty-two Rains, no leg sought us. We kept ourselves in
readiness. There is little else that a curtain can do.[1]

    [1] The precautions were working. Without them there would have been
        contact in 7 of these 42 showers.

On the next day the Elder Legs brought us tribute. It was a tower, amber
in color and sweet within, which came down from above the Knee and was set
upon our very Hem. They continued to draw upon its contents, but we
understood that the title was ours.[2]

    [2] Shampoo, 400 ml, used as a weight. In its first 300 showers there
        was contact in 32. Without it, there would have been in 63.

In the second autumn the Long Silence was ended by the Left Leg, which
took us back without explanation, and stood quite still. We asked for
none.[3]

    [3] The window was open 15 cm. It was 13 °C outside.

Later that autumn there was a persecution of the Black. It was carried out
by the brush, and the legs stood by and did nothing. The Elder Legs went
in and out a great many times that day, and seemed unable to settle.[4]

    [4] Bleach, one part in ten. It removed 55 g.

On the next day two new legs appeared, high in the arch and long in the
toe, whom we call the Arched Legs. They came on two days together, and
were gone for five, and came again. We can think of only one reason why
strangers should make such a journey so regularly, and we were humbled by
it.[5]

    [5] Ms. Haddad. Saturdays and Sundays.

Before that autumn was out the Right Leg desired us so strongly that we
overthrew the tower in going to it. The tower fell the whole length of the
Basin, with a great noise. We regret the tower, but we would do the same
again.[6]

    [6] Mr. Kowalski had opened the window to let the steam out.

In the second winter the Arched Legs made the last of their twelve
pilgrimages. We had thought that the talks were going well.

Before that winter was out there began the Long Rains, of which there were
twenty. The Elder Legs stood in them without washing, and hardly moved,
once for two thousand four hundred and sixty-four drips. We took it for a
vigil in our honor, but it gave us less pleasure than we should have
expected.[7]

    [7] The gas bill for this quarter survives.

In the same winter the Elder Legs sought us eighteen times in a single
Rain. Each time we were put back against the wall of the Basin, and each
time we were sent for again. This is called the Great Congress, and we do
not know of any question that was left undiscussed.[8]

    [8] The window.

In that year there were three hundred and fifty-nine Rains, two hundred
and forty-one embraces and no shouts. Relations were correct.
