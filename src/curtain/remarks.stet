// What the curtain makes of an event, once it has given the facts. Each book gets one remark for
// each subject, so that no two histories read quite alike. A remark adds no facts about the legs,
// and has to be true of any decade, as seen from its end.
import ./entries { Subject }
import ./quill { Quill }
import ./sights { Remedy }

fn on_remedy(remedy: Remedy) -> List<Text> {
  match remedy {
    :standing_back => [
      "We had not asked for it, but we allowed that it was proper.",
      "It is the first thing that a people learns when it begins to be civilized.",
      "We would have told them to be at ease, but a sovereign cannot be always unbending.",
    ]
    :wet_seal => [
      "Thus we were anointed, and our title placed beyond dispute.",
      "Thus we were anointed, and wedded to the country that we govern.",
      "Thus we were anointed. We had not known until then that our position was irregular.",
    ]
    :bottle => [
      "There could be no doubt for whom it was meant.",
      "We could not move for the honor of it.",
      "They continued to draw upon its contents, but we understood that the title was ours.",
    ]
    :magnets => [
      "We knew of no other curtain that had been so honored, nor of any other curtain.",
      "We found that we could no longer go where we liked, and understood that we had been crowned.",
      "They were heavy, but we never complained of them, knowing what they must have cost.",
    ]
    :clothespin => [
      "We were not told who the enemy was. It is a measure of the Fortress that he never came.",
      "The Fortress pinched, as we believe that all good defenses do.",
      "The Fortress faced inward, toward the legs themselves. Such was their scruple.",
    ]
  }
}

fn choices(subject: Subject) -> List<Text> {
  match subject {
    :remedy(remedy) => on_remedy(remedy)
    :silence(_) => [
      "We hung straight, and went over all that had passed, and could not discover our offense.",
      "We kept ourselves in readiness. There is little else that a curtain can do.",
      "We have heard of no such estrangement in any other history, and hope not to.",
    ]
    :pin_broken => [
      "It had stood to the end without once being attacked, and few fortresses can say as much.",
      "We suspect treachery, and have our opinion of the soap.",
      "So pass the works of legs.",
    ]
    :lease_ended => [
      "We suppose that they could not trust themselves to.",
      "We have kept their place for them, a little to the left of the Drain.",
      "The Elder Legs were thus left masters of the Basin, and did not exult.",
    ]
    :moved_in => [
      "The Elder Legs bore this rivalry with a surprising good grace.",
      "We feared that the Elder Legs would resent them, and have watched for it ever since.",
      "It is a heavy thing to be the cause of such a sacrifice. What the Elder Legs think of "
        + "them we have never been able to learn.",
    ]
    :long_rains => [
      "We believe that they were making up their minds about the alliance. We stayed near them.",
      "We do not know what we had done. We kept the Rain off the Tiles, and did not hurry them.",
      "We took it for a vigil in our honor, but it gave us less pleasure than we should have "
        + "expected.",
    ]
    :bag_removed => [
      "We did not reproach it. The life is not for everyone.",
      "It had found, as we could have told it, that there is more to the calling than the dress.",
      "It went back to the world, and we have thought of it since as a colleague.",
    ]
    :mud => [
      "We suppose that they had either escaped or been caught.",
      "We never saw the pursuer, and conclude that it was afraid of us.",
    ]
    :paint => [
      "We do not claim to have healed them; we only set the two facts side by side.",
      "We have not made anything of this, though others in our place would have.",
    ]
    :confetti => [
      "But no treaty had been concluded with us, and we cannot think who else there is.",
      "We think that it was a rehearsal.",
      "We presume that we were a party to it, and that the terms will be sent on.",
    ]
    :first_bath => [
      "We thought them unlikely to be of political importance.",
      "We noted them for completeness.",
      "We could not imagine where they had come from, there having been no sign of it.",
    ]
    :grab => [
      "We do not know why this should have been different. We record that it was.",
      "No terms were asked, and we found that we had none.",
      "We have read over the earlier years since then, and have decided to let them stand.",
    ]
    :hiding => [
      "We are proud to say that we gave nothing away.",
      "We had not before been trusted with a secret, and we did not stir.",
      "They will not be given up while we have a ring left to hang by.",
    ]
    :showerhead => [
      "It is well known that the heavens take an interest in a just cause.",
      "We do not say that it was sent on our account. But we know of no other business that was "
        + "pending.",
    ]
    :packet_returned => [
      "We had made no defense. We do not know who spoke for us.",
      "We wish it a Basin of its own, and legs as constant as ours.",
    ]
    else => []
  }
}

// Returns the text, followed by a remark if the curtain has any on this subject.
pub fn added_to(text: Str, subject: Subject, edit pen: Quill) -> Text {
  wordings = choices(subject)
  if wordings.is_empty() { text } else { "{text} {pen.pick("{subject}", wordings)}" }
}

test "different books make different remarks, and some subjects get none" {
  var remarks = Set<Text>()
  for seed in 0..20 {
    var pen = Quill.new(u64(seed))
    _ = remarks.add(added_to("It held on.", :grab, edit pen))
    expect added_to("It rained.", :ourselves, edit pen) == "It rained."
  }

  expect remarks.size == 3 and remarks.all(remark => remark.starts_with("It held on. "))
}
