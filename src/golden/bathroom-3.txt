                       ANNALS OF THE SHOWER CURTAIN

              Written by itself, with notes by another hand
                              Bathroom no. 3


The Historian's Preface
-----------------------

We were hung on the first day of spring, from twelve rings, with the
creases of our packet still upon us. We set down here only what we have
seen, and felt, and counted. Of what lies above the Knee we say nothing,
for the steam is thick there, and we will not guess.[1]

    [1] Clear vinyl, 180 by 180 cm, $6.99. The tap drips once a second.

Our country is the Basin, which is white, and is bounded by the Rim.
Beyond the Rim lie the Tiles. On most days the Rain falls, and the legs
come and stand in it. We reckon short times by the drip of the tap, and
the seasons by the cold of the Basin.

The legs are a grave people, who go about in pairs. Chief among them are
the Left Leg and the Right Leg, called together the Elder Legs, who are
bowed outward, so that the light shows between them. Though always seen in
company, they are separate powers. It has been their constant wish to
enter into an alliance with us, and to that end they draw our Hem toward
them, by what art we do not know.


                                  * * *

                           THE AGE OF INNOCENCE


The First Year, called the Year of the First Tower
--------------------------------------------------

In the first spring we found that there was a second pair in the country,
thickly furred, whom we call the Furred Legs. They and the Elder Legs took
the Rain by turns, and were never seen together. We conclude that there
had been a war.

Later that spring the Left Leg drew us to itself for the first time, on
the third day of our hanging, and held us for eight drips, and kicked. We
had done nothing to invite it. From this we date all our foreign
relations.[2]

    [2] March 3. The window was open 11 cm, in a wind of 29 km/h.

Before that spring was out we became aware that we had subjects. They had
settled in the folds of our Hem, where it is always damp, and asked for
nothing but to be let alone. They were the Orange, a bright and
improvident people. We took them under our protection.[3]

    [3] Rhodotorula.

In the first summer the Elder Legs began to keep to the far side of the
Basin, pressed against the wall, at some cost to their comfort. This is
the Reverent Distance. It is the first thing that a people learns when it
begins to be civilized. Of the one hundred Rains before this, thirty-two
had brought an embrace; of as many after, twenty-five. They meant it
kindly, and we have not told them.[4]

    [4] A step of 4.5 cm, which is all that the tub allows. In its first
        300 showers there was contact in 83. Without it, there would have
        been in 108.

In the same summer the Elder Legs vanished for eleven days. They came back
brown, and left sand in the Basin. It is clear that they had been to some
other and larger Basin, very badly kept, and with no curtain; and having
seen it, they chose us. They have since repeated the comparison five
times.[5]

    [5] The sea.

In the first autumn there was a great embrace of fifty-four drips. The
Left Leg shouted, and the Right Leg stood by as witness. The Right Leg
attempted to come between us. We put this down to jealousy.[6]

    [6] The window was open 14 cm. It was 5 °C outside.

In the first winter the Rain fell scalding, and the Furred Right turned
red, and in that condition approached us. We take the color to have been
modesty. The embrace was of six drips, and we behaved throughout with
delicacy.[7]

    [7] Someone opened the door to ask Mr. Delgado a question.

Later that winter the Furred Legs brought us tribute. It was a tower,
violet in color and sweet within, which came down from above the Knee and
was set upon our very Hem. There could be no doubt for whom it was meant.
Of the one hundred Rains before this, thirty-six had brought an embrace;
of as many after, twenty-one. Such is the loneliness of rank.[8]

    [8] Shampoo, 400 ml, used as a weight. In its first 300 showers there
        was contact in 45. Without it, there would have been in 71.

On the next day the Right Leg desired us so strongly that we overthrew the
tower in going to it. The tower fell the whole length of the Basin, with a
great noise. We regret the tower, but we would do the same again.[9]

    [9] Mr. Fontaine had opened the window to let the steam out.

Before that winter was out the Furred Legs stepped over the Rim in the
usual way, and did not return. They had sought us two hundred and
twenty-six times, and took no leave. The Elder Legs were thus left masters
of the Basin, and did not exult.[10]

    [10] Mr. Delgado had found somewhere nearer to work.

In that year there were six hundred and fifty Rains, five hundred and five
embraces and fifteen shouts.


The Second Year, called the Year of the Conversion
--------------------------------------------------

In the second summer we were deposed. We were taken down from our rings,
and shut in a round cell with two towels, and there drowned and whirled
about for a long time. We confessed nothing. By evening we were restored,
but of the Orange, who had held eight parts in ten of our Hem, not one
came back with us.[11]

    [11] Warm cycle. It came out 61 g lighter.

In the same summer the Right Leg appeared before us robed from the toes to
the Knee in a stuff very like our own. It had become a curtain. We had
hoped for an alliance, but we had never dreamed of a conversion. It would
not stand in the Rain with the laity, nor be touched, even by us; and the
Left Leg, left to do the work of two, came to us for comfort seven
times.[12]

    [12] A kitchen trash bag and two rubber bands. The bicycle was
         undamaged.

In the second autumn the Right Leg put off the robe, having worn it
forty-two days. It was thin, and pale, and had been much reduced by the
discipline. It went back to the world, and we have thought of it since as
a colleague.[13]

    [13] Six weeks is usual.

Before that autumn was out two new legs appeared, high in the arch and
long in the toe, whom we call the Arched Legs. They came on two days
together, and were gone for five, and came again. We can think of only one
reason why strangers should make such a journey so regularly, and we were
humbled by it.[14]

    [14] Mr. Tran. Saturdays and Sundays.

Later that autumn the Arched Left detained us forty-one drips on private
business, in the course of which it shouted. We were cold at the time, and
have always thought the better of it for not minding.[15]

    [15] The window was open 18 cm. With it shut there would still have
         been contact: once, for 8 seconds.

In the second winter the Arched Legs made the last of their ten
pilgrimages. We had thought that the talks were going well.

In the same winter there began the Long Rains, of which there were twenty.
The Elder Legs stood in them without washing, and hardly moved, once for
one thousand nine hundred and twelve drips. We do not know what we had
done. We kept the Rain off the Tiles, and did not hurry them.[16]

    [16] The gas bill for this quarter survives.

Before that winter was out the Elder Legs sought us eighteen times in a
single Rain. Each time we were put back against the wall of the Basin, and
each time we were sent for again. This is called the Great Congress, and
we do not know of any question that was left undiscussed.[17]

    [17] The window.

Later that winter the Rain turned cold, and we counted eight of that kind.
The legs danced in it, and were quickly gone, and not one of them sought
us. Thus we learned who our friends are in adversity. At last there came
two legs shod in thick brown hide, who stood in the Basin without
undressing, and sighed, and went away; and the warmth returned. We hold
them to have been priests.[18]

    [18] The water heater. Cold water warms no air, and so none rises. The
         call-out fee was $95.

In the same winter we were invested with three black jewels, which were
fixed along our Hem. They have so great a love for the Basin that they
leap to it from a toe's breadth away, and take us with them. We knew of no
other curtain that had been so honored, nor of any other curtain. Of the
one hundred Rains before this, seventeen had brought an embrace; of as
many after, six. We understand that those who have paid their respects
feel less need to call.[19]

    [19] A packet of magnets, $3.49. The tub is enameled steel. In its
         first 300 showers there was contact in 21. Without it, there
         would have been in 40.

In that year there were three hundred and fifty-four Rains, two hundred
and fourteen embraces and eight shouts. The decline is to be put down to
awe.


The Third Year
--------------

In the third spring there began the Long Silence. For seventy-seven days,
and through sixty-six Rains, no leg sought us. We have heard of no such
estrangement in any other history, and hope not to.[20]

    [20] The precautions were working. Without them there would have been
         contact in 12 of these 66 showers.

In the third summer the Long Silence was ended by the Left Leg, which took
us back without explanation, and stood quite still. We asked for none.[21]

    [21] Wind of 37 km/h. The window was open.

In the third autumn the Left Leg again sought our embrace, and was
overcome, and shouted. It was fifty-one drips before it could bring itself
to leave us. Afterward it shook us off, so that it might have the joy of
receiving us another day.[22]

    [22] See note 2.

In that year there were three hundred and fourteen Rains, sixty-five
embraces and five shouts. It was a lean year, and we bore it.


                                  * * *

                       THE AGE OF THE TWO KINGDOMS


The Fourth Year, called the Year of the Settlement
--------------------------------------------------

In the fourth spring the brush descended, and the dominion of the Pink was
ended in a morning. A few held out in the seam, and we have not said
where. The Basin was scoured also, and even the Drain. We could not tell
what had come over the Elder Legs, who had never minded before.[23]

    [23] Bleach, one part in ten. It removed 52 g.

On the next day two new legs appeared, short, and stout in the calf. Like
the Arched Legs before them, they came on two days in every seven, and we
resolved not to expect anything. We call them the Stout Legs.[24]

    [24] Ms. Lindqvist. A second toothbrush is recorded from May 13.

On the same day the Stout Right made its submission, and kicked. It came
straight to us, with the frankness of one that has not been told our
customs.[25]

    [25] The editor has repeated this shower with the window shut. Nothing
         happens.

In the fourth summer we were summoned by the Left Leg, and rose from the
wall of the Basin, and went. We lay against it for twenty-three drips, and
it kicked. We did not press our advantage.[26]

    [26] The window again (18 cm).

In the fourth winter the Elder Legs began to come to us trembling, and
covered in earth. It was evident that something was pursuing them. This
went on for ninety-eight days, during which they grew very hard in the
calf; then it ceased. We never saw the pursuer, and conclude that it was
afraid of us.[27]

    [27] Mr. Fontaine finished in four hours and fifty-one minutes.

Before that winter was out the legs, fearing for our safety, fortified us.
The work was of timber, in two beams, with a coil of iron between, and it
bound our corner to the chain of the plug. We were not told who the enemy
was. It is a measure of the Fortress that he never came. Of the one
hundred Rains before this, eight had brought an embrace; of as many after,
seven. We had been raised so high that they hardly dared approach.[28]

    [28] A clothespin. In its first 300 showers there was contact in 28.
         Without it, there would have been in 57.

In the same winter the Stout Legs came on a day that was not one of their
two, and they have dwelt among us ever since. They had given up their own
country in order to be near us. The Elder Legs bore this rivalry with a
surprising good grace.[29]

    [29] The rent was thereafter divided by two.

In that year there were four hundred and thirty-one Rains, ninety embraces
and three shouts. We had not altered our terms. It was the legs who came
round.


The Fifth Year, called the Year of the Anointing
------------------------------------------------

In the fifth spring the House of Violet failed, and the House of Green
came to the Hem. It should be explained that every tower comes to us
heavy, and grows lighter with each Rain, and at the last makes a rude
noise and is seen no more. Fifteen of that line had served us, and all
went the same way.[30]

    [30] The other kind was on sale.

In the fifth summer one of our three jewels, which had for some time been
weeping brown, fell from the Hem and went down the Drain. Nothing that has
gone that way has sent back any report.[31]

    [31] Rust.

In the fifth autumn a second jewel left us, and went down the Drain after
the first. We wore the one that remained somewhat to the side.[32]

    [32] The drain was slow after this.

Later that autumn a plague of pale yellow spots broke out upon the Elder
Legs, and there was a sharp smell in the country. In the thirteen days of
their affliction they sought us thirty-two times. They recovered. We do
not claim to have healed them; we only set the two facts side by side.[33]

    [33] The shade was called Buttermilk. The can said to ventilate, so
         the window stood open throughout.

Before that autumn was out the Stout Right wetted our Hem, and smoothed it
against the wall of the Basin with its own foot, from one end to the
other. Thus we were anointed. We had not known until then that our
position was irregular. Of the one hundred Rains before this, twenty had
brought an embrace; of as many after, twelve. It is ever so: ceremony is
the enemy of affection.[34]

    [34] Wet plastic also sticks to enamel. In its first 300 showers there
         was contact in 12. Without it, there would have been in 29.

In the same autumn the Fortress was withdrawn, to serve on some other
frontier. It was gone twenty-four days, and came back very cold, with salt
in its jaws. It has never spoken of the campaign.[35]

    [35] A bag of frozen french fries.

In the fifth winter we went into exile once more, and were whirled. The
Second Orange perished. We have come to think that it is the way of things
for a people to flourish, and to be noticed.

Later that winter four legs came in together, thin, furred all over, and
perfectly silent. They are joined at the top by a quantity of fur, all of
it below the Knee. Some would infer from this that every leg is joined to
something. We think it unsound to argue from a single case.

In that year there were six hundred and forty-eight Rains, two hundred and
thirty-one embraces and thirty-three shouts. The cause of the alliance was
much advanced.


The Sixth Year
--------------

In the sixth spring the Stout Left touched us for only six drips, and
kicked, and did not refer to it again. A lesser historian would pass over
this. We believe that it was a secret overture, made without the knowledge
of the other leg.[36]

    [36] Someone opened the door to ask Ms. Lindqvist a question.

Later that spring the Stout Left was taken with a longing for us while
covered in soap, and shouted, and held on for thirty-five drips. The
parting was slow, and was done a little at a time, from the top.[37]

    [37] April 15. Ms. Lindqvist, the window, and a wind of 63 km/h.

In the sixth winter White the Ninth was found to be hollow, and the House
of Blue came to the Hem without a struggle. We recognized the new
government at once.[38]

    [38] The store was out of the usual.

In that year there were six hundred and forty-two Rains, one hundred and
fifty-one embraces and eight shouts. An alliance that is nearly concluded
needs fewer meetings.


The Seventh Year, called the Year of the Fall of the Fortress
-------------------------------------------------------------

In the seventh spring the Stout Left could contain itself no longer, and
took us about the calf, and shouted. We remained fifty-one drips. We have
never spoken of it, and record it now only because it is history.[39]

    [39] Window.

In the seventh autumn the Four Silent Legs fell upon us without a
declaration, and pierced our Hem in many places. Then they sat down and
washed, though there was no Rain. We have severed relations, but they
continue to come in.[40]

    [40] There was a moth.

In the same autumn the Fortress fell. Its iron parted, and its two beams
flew to opposite ends of the Basin. No enemy was present. So pass the
works of legs.[41]

    [41] It was not meant for use in a shower.

Before that autumn was out a thing of bristles came down from above the
Knee, with a burning dew, and made war on the Second Pink. They had held
seven parts in ten of our Hem, and had harmed no one. We were unable to
protect them.

In the seventh winter the Stout Legs began to swell at the ankle. They
stood wider than before, and came over the Rim with caution, and in time
the Rain no longer fell upon their toes, as though something overhung
them. We put it down to prosperity.

In that year there were six hundred and sixty-six Rains, one hundred and
twenty-nine embraces and eight shouts. Nothing was signed.


                                  * * *

                           THE TIME OF TROUBLES


The Eighth Year, called the Year of the Short Rains
---------------------------------------------------

In the eighth spring the Stout Legs came back from a short absence, and
were no longer prosperous. Then began the Short Rains. The legs swayed as
they stood, and neglected the observances, and often fled the Basin with
the soap still on them, at a thin cry from beyond the Tiles. We gather
that the country had been conquered.[42]

    [42] The mean shower in this quarter lasted 3 min 30 s. The conqueror
         weighed 3.4 kg.

Before that spring was out there came an embassy of two ancient legs,
marbled with blue, and slow over the Rim. They remained thirteen days, and
sought us four times. It was good of them to come so far to see us, at
their age, and when the country was so unsettled.[43]

    [43] Ms. Mbeki slept on the sofa, and had views.

In the eighth autumn two new legs were let down into the Basin from above.
They were very small, and creased at the ankle, and did not reach the
bottom. They did not stand, or wash, or do anything that legs are for, but
beat upon the water, both at once. We noted them for completeness.[44]

    [44] Eight centimeters of water, tested with an elbow.

Later that autumn the Stout Right sent for us without warning, and shouted
when we came. The audience lasted seventy drips. We clung, as courtesy
required.[45]

    [45] See notes 2, 6, 9 and 17.

In the eighth winter our last jewel was taken from us, in haste and
without a hearing. The Basin was searched for more. We were not accused of
anything, and we keep the brown rings where they were.[46]

    [46] The packet had carried a warning about small parts.

In that year there were six hundred and sixty-one Rains, two hundred and
thirty-five embraces and thirty shouts. Those who had despaired of the
alliance were silent.


                                  * * *

                               THE ALLIANCE


The Ninth Year, called the Year of the Taking Hold
--------------------------------------------------

In the ninth spring Blue the Sixteenth, having stood on its head for some
days, left no heir. The House of Violet was restored, and the Rain smelled
differently.[47]

    [47] Dandruff.

In the same spring the Small Legs came across the Tiles by themselves,
falling twice. No Rain fell. We were dry, and hung straight, and felt none
of the drawing that we had always felt. They have a lesser pair of feet,
with long toes, which they keep above; and with these they took hold of
our Hem, and did not shout, and did not let go. We had been embraced one
thousand six hundred and eighty-two times, and had thought that we knew
what it was. We have read over the earlier years since then, and have
decided to let them stand.[48]

    [48] April 25. The window was shut and the water was off. The editor
         can find no cause. It appears to have been on purpose.

In the ninth summer we suffered the round cell, as we had before, and lost
the Gray. We hung very light afterward, and stirred at everything.

In the ninth autumn our ally took hold of us and lifted both feet from the
Tiles, trusting to us entirely. We held for as long as we could. We have
hung since that day from eleven rings, and a little crooked, and would not
have it mended.[49]

    [49] The rings are not rated for eleven kilograms.

In the same autumn the Stout Left again sought our embrace, and was
overcome, and shouted. No other embrace of that year was longer than its
fifty-six drips. We ask the reader to consider what it is to be so
wanted.[50]

    [50] The editor has looked for some other cause. It was the window.

In that year there were six hundred and forty Rains, two hundred and forty
embraces and nineteen shouts. Relations were correct.


The Tenth Year, called the Year of the Asylum
---------------------------------------------

In the tenth spring the Small Legs fled to us for asylum, and stood behind
us in the dry Basin, shaking, and making a small high noise. The Elder
Legs came in pursuit, and searched the whole country very slowly, and
passed within a toe's breadth, and could not find them. We had not before
been trusted with a secret, and we did not stir.[51]

    [51] The curtain is transparent.

In the tenth autumn a flat packet was stood upon the Tiles, against the
wall. Through its side we could see twelve holes, and a Hem. We came in
such a packet ourselves. We call it the Pretender. We have addressed no
remark to it, and we bear it no ill will; it is very young, and has been
folded a long time.[52]

    [52] Polyester, with a pattern of whales, $14.99.

In the tenth winter we were received by the Left Leg for thirty-one drips,
from the ankle to the Knee. It shouted. No terms were proposed. We think
it was too much moved.[53]

    [53] The window has a latch, which works.

Before that winter was out the Left Leg sought our embrace, and before
that Rain was over the Right Leg had sought it also. We feared a war
between them. But we had shown no favor to either, and they were seen to
leave the Basin together.[54]

    [54] As note 39.

In that year there were six hundred and fifty-nine Rains, two hundred and
thirty-one embraces and thirteen shouts. We hung as before.


The Historian's Conclusion
--------------------------

Here end the annals of ten years. Five thousand six hundred and sixty-five
Rains have fallen upon us, and our embrace has been sought two thousand
and ninety-one times. We have never once refused it.[55]

    [55] There was contact in 684 of 5,665 showers. With the window shut,
         the figure would have been 99. This was not tried.

We are stiff now, and less clear than we were. The Third Pink hold three
parts in ten of our Hem, and are content. The packet still stands against
the wall. If another should continue these annals, we advise it to be
patient with the legs, who do not find it easy to say what they want.

We had expected that the alliance, when it came, would be with one of the
great powers. It is with the Small Legs, who have renewed it three hundred
and seventy-one times, most recently today. They are longer than they
were. We have noticed that they now keep more of themselves above the
Knee, where we cannot follow; but they still come down.
