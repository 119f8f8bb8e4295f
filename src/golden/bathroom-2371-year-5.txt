                       ANNALS OF THE SHOWER CURTAIN

              Written by itself, with notes by another hand
                            Bathroom no. 2371


The Fifth Year, called the Year of the Conversion
-------------------------------------------------

In the fifth spring the Left Leg could contain itself no longer, and took
us about the calf, and shouted. We remained forty-three drips. We have
never spoken of it, and record it now only because it is history.[1]

    [1] The editor has repeated this shower with the window shut. Nothing
        happens.

In the fifth summer the legs, fearing for our safety, fortified us. The
work was of timber, in two beams, with a coil of iron between, and it
bound our corner to the chain of the plug. We were not told who the enemy
was. It is a measure of the Fortress that he never came. Of the one
hundred Rains before this, ten had brought an embrace; of as many after,
one. Such is the loneliness of rank.[2]

    [2] A clothespin. In its first 300 showers there was contact in 12.
        Without it, there would have been in 23.

On the same day the Elder Legs began to come to us trembling, and covered
in earth. It was evident that something was pursuing them. This went on
for one hundred days, during which they grew very hard in the calf; then
it ceased. We suppose that they had either escaped or been caught.[3]

    [3] Ms. Tran finished in four hours and fifty-one minutes.

In the same summer the House of Red failed, and the House of Amber came to
the Hem. It should be explained that every tower comes to us heavy, and
grows lighter with each Rain, and at the last makes a rude noise and is
seen no more. Twelve of that line had served us, and all went the same
way.[4]

    [4] The other kind was on sale.

In the fifth autumn the Left Leg appeared before us robed from the toes to
the Knee in a stuff very like our own. It had become a curtain. We had
hoped for an alliance, but we had never dreamed of a conversion. It would
not stand in the Rain with the laity, nor be touched, even by us; and the
Right Leg, left to do the work of two, came to us for comfort three
times.[5]

    [5] A kitchen trash bag and two rubber bands. There had been wet
        leaves on the steps.

In the fifth winter small circles of colored paper were found upon the
Tiles, and all the legs went away together for sixteen days. On their
return the Elder Legs had the remains of red on every toe. It had every
appearance of the celebration of a treaty. We think that it was a
rehearsal.[6]

    [6] The household acquired a second toaster at about this time.

Later that winter the Left Leg came back from a journey without the robe,
in which we had seen it forty-two days. It was thin, and had been much
reduced by the discipline. It had found, as we could have told it, that
there is more to the calling than the dress.[7]

    [7] Six weeks is usual.

Before that winter was out one of our three jewels, which had for some
time been weeping brown, fell from the Hem and went down the Drain.
Nothing that has gone that way has sent back any report.[8]

    [8] Rust.

In that year there were six hundred and eighteen Rains, one hundred and
thirty-seven embraces and fifty shouts. We had not altered our terms. It
was the legs who came round.
