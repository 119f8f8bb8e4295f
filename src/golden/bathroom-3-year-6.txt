                       ANNALS OF THE SHOWER CURTAIN

              Written by itself, with notes by another hand
                              Bathroom no. 3


The Sixth Year
--------------

In the sixth spring the Stout Left touched us for only six drips, and
kicked, and did not refer to it again. A lesser historian would pass over
this. We believe that it was a secret overture, made without the knowledge
of the other leg.[1]

    [1] Someone opened the door to ask Ms. Lindqvist a question.

Later that spring the Stout Left was taken with a longing for us while
covered in soap, and shouted, and held on for thirty-five drips. The
parting was slow, and was done a little at a time, from the top.[2]

    [2] April 15. Ms. Lindqvist, the window, and a wind of 63 km/h.

In the sixth winter White the Ninth was found to be hollow, and the House
of Blue came to the Hem without a struggle. We recognized the new
government at once.[3]

    [3] The store was out of the usual.

In that year there were six hundred and forty-two Rains, one hundred and
fifty-one embraces and eight shouts. An alliance that is nearly concluded
needs fewer meetings.
