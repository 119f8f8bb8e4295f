                       ANNALS OF THE SHOWER CURTAIN

              Written by itself, with notes by another hand
                              Bathroom no. 3


The Second Year, called the Year of the Conversion
--------------------------------------------------

In the second summer we were deposed. We were taken down from our rings,
and shut in a round cell with two towels, and there drowned and whirled
about for a long time. We confessed nothing. By evening we were restored,
but of the Orange, who had held eight parts in ten of our Hem, not one
came back with us.[1]

    [1] Warm cycle. It came out 61 g lighter.

In the same summer the Right Leg appeared before us robed from the toes to
the Knee in a stuff very like our own. It had become a curtain. We had
hoped for an alliance, but we had never dreamed of a conversion. It would
not stand in the Rain with the laity, nor be touched, even by us; and the
Left Leg, left to do the work of two, came to us for comfort seven
times.[2]

    [2] A kitchen trash bag and two rubber bands. The bicycle was
        undamaged.

In the second autumn the Right Leg put off the robe, having worn it
forty-two days. It was thin, and pale, and had been much reduced by the
discipline. It went back to the world, and we have thought of it since as
a colleague.[3]

    [3] Six weeks is usual.

Before that autumn was out two new legs appeared, high in the arch and
long in the toe, whom we call the Arched Legs. They came on two days
together, and were gone for five, and came again. We can think of only one
reason why strangers should make such a journey so regularly, and we were
humbled by it.[4]

    [4] Mr. Tran. Saturdays and Sundays.

Later that autumn the Arched Left detained us forty-one drips on private
business, in the course of which it shouted. We were cold at the time, and
have always thought the better of it for not minding.[5]

    [5] The window was open 18 cm. With it shut there would still have
        been contact: once, for 8 seconds.

In the second winter the Arched Legs made the last of their ten
pilgrimages. We had thought that the talks were going well.

In the same winter there began the Long Rains, of which there were twenty.
The Elder Legs stood in them without washing, and hardly moved, once for
one thousand nine hundred and twelve drips. We do not know what we had
done. We kept the Rain off the Tiles, and did not hurry them.[6]

    [6] The gas bill for this quarter survives.

Before that winter was out the Elder Legs sought us eighteen times in a
single Rain. Each time we were put back against the wall of the Basin, and
each time we were sent for again. This is called the Great Congress, and
we do not know of any question that was left undiscussed.[7]

    [7] The window.

Later that winter the Rain turned cold, and we counted eight of that kind.
The legs danced in it, and were quickly gone, and not one of them sought
us. Thus we learned who our friends are in adversity. At last there came
two legs shod in thick brown hide, who stood in the Basin without
undressing, and sighed, and went away; and the warmth returned. We hold
them to have been priests.[8]

    [8] The water heater. Cold water warms no air, and so none rises. The
        call-out fee was $95.

In the same winter we were invested with three black jewels, which were
fixed along our Hem. They have so great a love for the Basin that they
leap to it from a toe's breadth away, and take us with them. We knew of no
other curtain that had been so honored, nor of any other curtain. Of the
one hundred Rains before this, seventeen had brought an embrace; of as
many after, six. We understand that those who have paid their respects
feel less need to call.[9]

    [9] A packet of magnets, $3.49. The tub is enameled steel. In its
        first 300 showers there was contact in 21. Without it, there would
        have been in 40.

In that year there were three hundred and fifty-four Rains, two hundred
and fourteen embraces and eight shouts. The decline is to be put down to
awe.
