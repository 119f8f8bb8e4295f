                       ANNALS OF THE SHOWER CURTAIN

              Written by itself, with notes by another hand
                             Bathroom no. 242


The Fourth Year
---------------

In the fourth spring the Pink were scoured from the Hem, at the height of
their civilization. They had lately reached the second fold. The Elder
Legs went in and out a great many times that day, and seemed unable to
settle.[1]

    [1] Bleach, one part in ten. It removed 46 g.

On the next day two new legs appeared, so long that the Knee is hard to
make out, whom we call the Long Legs. They came on two days together, and
were gone for five, and came again. We can think of only one reason why
strangers should make such a journey so regularly, and we were humbled by
it.[2]

    [2] Ms. Abernathy. A second toothbrush is recorded from May 13.

On the next day the Long Silence was ended by the Right Leg, which took us
back without explanation, and stood quite still. We asked for none.[3]

    [3] Warm air rises, and the air that replaces it comes in at the
        bottom. The window did not help.

On the same day the Long Right made its submission, and stood quite still.
It came straight to us, with the frankness of one that has not been told
our customs.[4]

    [4] The window was open 15 cm. With it shut there would still have
        been contact: once, for 8 seconds.

In the fourth summer the Left Leg could contain itself no longer, and took
us about the calf, and kicked. We remained twenty-nine drips. We clung, as
courtesy required.[5]

    [5] The window.

In the fourth autumn the Left Leg desired us so strongly that we overthrew
the tower in going to it. The tower fell the whole length of the Basin,
with a great noise. We regret the tower, but we would do the same
again.[6]

    [6] Wind of 26 km/h. The window was open.

In that year there were three hundred and ninety-one Rains, one hundred
and twenty-three embraces and one shout. We hung as before.
