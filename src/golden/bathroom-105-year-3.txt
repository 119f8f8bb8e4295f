                       ANNALS OF THE SHOWER CURTAIN

              Written by itself, with notes by another hand
                             Bathroom no. 105


The Third Year, called the Year of the Long Rains
-------------------------------------------------

In the third spring the Furred Legs made the last of their seventeen
pilgrimages. We had thought that the talks were going well.

Before that spring was out there began the Long Rains, of which there were
nineteen. The Elder Legs stood in them without washing, and hardly moved,
once for two thousand three hundred and twelve drips. We took it for a
vigil in our honor, but it gave us less pleasure than we should have
expected.[1]

    [1] The gas bill for this quarter survives.

In the same spring the Elder Legs sought us twenty-two times in a single
Rain. Each time we were put back against the wall of the Basin, and each
time we were sent for again. This is called the Great Congress, and we do
not know of any question that was left undiscussed.[2]

    [2] The window.

In the third summer we were invested with three black jewels, which were
fixed along our Hem. They have so great a love for the Basin that they
leap to it from a toe's breadth away, and take us with them. We knew of no
other curtain that had been so honored, nor of any other curtain. Of the
one hundred Rains before this, ten had brought an embrace; of as many
after, two. They meant it kindly, and we have not told them.[3]

    [3] A packet of magnets, $3.49. The tub is enameled steel. In its
        first 300 showers there was contact in 15. Without it, there would
        have been in 58.

On the same day there began the Long Silence. For ninety-seven days, and
through seventy-seven Rains, no leg sought us. We kept ourselves in
readiness. There is little else that a curtain can do.[4]

    [4] The precautions were working. Without them there would have been
        contact in 15 of these 77 showers.

In the third autumn the Long Silence was ended by the Left Leg, which took
us back without explanation, and kicked. We asked for none.[5]

    [5] Wind of 29 km/h. The window was open.

Later that autumn the Left Leg was taken with a longing for us while
covered in soap, and shouted, and held on for thirty-four drips. We ask
the reader to consider what it is to be so wanted.[6]

    [6] As note 2.

In that year there were three hundred and forty-one Rains, one hundred and
forty-two embraces and nineteen shouts. We hung as before.
