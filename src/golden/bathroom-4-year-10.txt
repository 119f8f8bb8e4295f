                       ANNALS OF THE SHOWER CURTAIN

              Written by itself, with notes by another hand
                              Bathroom no. 4


The Tenth Year, called the Year of the Asylum
---------------------------------------------

In the tenth spring our ally took hold of us and lifted both feet from the
Tiles, trusting to us entirely. We held for as long as we could. We have
hung since that day from eleven rings, and a little crooked, and would not
have it mended.[1]

    [1] The rings are not rated for eleven kilograms.

In the tenth summer the Left Leg could contain itself no longer, and took
us about the calf, and shouted. We remained forty-one drips. No terms were
proposed. We think it was too much moved.[2]

    [2] The editor has looked for some other cause. It was the window.

In the same summer a flat packet was stood upon the Tiles, against the
wall. Through its side we could see twelve holes, and a Hem. We came in
such a packet ourselves. We call it the Pretender. We have addressed no
remark to it, and we bear it no ill will; it is very young, and has been
folded a long time.[3]

    [3] Polyester, with a pattern of whales, $14.99.

Later that summer the Right Leg sought our embrace, and before that Rain
was over the Left Leg had sought it also. We feared a war between them.
But we had shown no favor to either, and they were seen to leave the Basin
together.[4]

    [4] The window has a latch, which works.

In the tenth autumn the Pretender was carried out, unopened, after
eighty-two days at our gates. We wish it a Basin of its own, and legs as
constant as ours.[5]

    [5] Returned for a refund. The youngest member of the household had
        objected.

Before that autumn was out the Small Legs fled to us for asylum, and stood
behind us in the dry Basin, shaking, and making a small high noise. The
Elder Legs came in pursuit, and searched the whole country very slowly,
and passed within a toe's breadth, and could not find them. We are proud
to say that we gave nothing away.[6]

    [6] The curtain is transparent.

In that year there were six hundred and sixty-one Rains, two hundred and
nine embraces and forty-eight shouts. Nothing was signed.
