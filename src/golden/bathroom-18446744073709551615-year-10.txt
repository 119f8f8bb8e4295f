                       ANNALS OF THE SHOWER CURTAIN

              Written by itself, with notes by another hand
                    Bathroom no. 18446744073709551615


The Tenth Year, called the Year of the Asylum
---------------------------------------------

In the tenth summer the Small Legs fled to us for asylum, and stood behind
us in the dry Basin, shaking, and making a small high noise. The Elder
Legs came in pursuit, and searched the whole country very slowly, and
passed within a toe's breadth, and could not find them. We had not before
been trusted with a secret, and we did not stir.[1]

    [1] The curtain is transparent.

In the tenth autumn a flat packet was stood upon the Tiles, against the
wall. Through its side we could see twelve holes, and a Hem. We came in
such a packet ourselves. We call it the Pretender. We have addressed no
remark to it, and we bear it no ill will; it is very young, and has been
folded a long time.[2]

    [2] Polyester, with a pattern of whales, $14.99.

In the tenth winter the Pretender was carried out, unopened, after
fifty-three days at our gates. We had made no defense. We do not know who
spoke for us.[3]

    [3] Returned for a refund. The youngest member of the household had
        objected.

Before that winter was out the Arched Left again sought our embrace, and
was overcome, and shouted. No other embrace of that year was longer than
its forty-four drips. It then withdrew to the far side of the Basin to
compose itself.[4]

    [4] The editor has looked for some other cause. It was the window.

Later that winter the Right Leg sought our embrace, and before that Rain
was over the Left Leg had sought it also. We feared a war between them.
But we had shown no favor to either, and they were seen to leave the Basin
together.[5]

    [5] The window has a latch, which works.

In the same winter a thing of bristles came down from above the Knee, with
a burning dew, and made war on the Third Black. They had held six parts in
ten of our Hem, and had harmed no one. We were unable to protect them.

In that year there were six hundred and forty-eight Rains, three hundred
and one embraces and forty-seven shouts. The cause of the alliance was
much advanced.
