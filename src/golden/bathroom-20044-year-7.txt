                       ANNALS OF THE SHOWER CURTAIN

              Written by itself, with notes by another hand
                            Bathroom no. 20044


The Seventh Year
----------------

In the seventh spring the Arched Left could contain itself no longer, and
took us about the calf, and shouted. We remained thirty-four drips. It
then withdrew to the far side of the Basin to compose itself.[1]

    [1] Window.

In the seventh summer Green the Twenty-first, having stood on its head for
some days, left no heir. The House of Blue came to the Hem, and the Rain
smelled differently. We have omitted to record that the House of Green,
after its earlier fall, had been restored.[2]

    [2] The store was out of the usual.

In the seventh autumn there was a persecution of the Second Pink. It was
carried out by the brush, and the legs stood by and did nothing.

In that year there were six hundred and forty Rains, one hundred and
thirty-two embraces and two shouts. An alliance that is nearly concluded
needs fewer meetings.
