                       ANNALS OF THE SHOWER CURTAIN

              Written by itself, with notes by another hand
                             Bathroom no. 179


The Third Year, called the Year of the Three Jewels
---------------------------------------------------

In the third spring the Right Leg detained us forty-six drips on private
business, in the course of which it shouted. No terms were proposed. We
think it was too much moved.[1]

    [1] Wind of 61 km/h. The window was open.

In the same spring there began the Long Silence. For eighty-four days, and
through sixty-four Rains, no leg sought us. We kept ourselves in
readiness. There is little else that a curtain can do.[2]

    [2] The precautions were working. Without them there would have been
        contact in 10 of these 64 showers.

On the next day we were invested with three black jewels, which were fixed
along our Hem. They have so great a love for the Basin that they leap to
it from a toe's breadth away, and take us with them. They were heavy, but
we never complained of them, knowing what they must have cost. Of the one
hundred Rains before this, fifteen had brought an embrace; of as many
after, one, but only after the Long Silence had ended. Such is the
loneliness of rank.[3]

    [3] A packet of magnets, $3.49. The tub is enameled steel. In its
        first 300 showers there was contact in 18. Without it, there would
        have been in 56.

In the third summer the Long Silence was ended by the Left Leg, which took
us back without explanation, and stood quite still. We asked for none.[4]

    [4] The window.

In that year there were three hundred and seven Rains, ninety-five
embraces and forty shouts. We examined our conduct, and found nothing to
amend.
