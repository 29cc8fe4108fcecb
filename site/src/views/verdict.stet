// Says whether the whole picture will appear in the can.
import icons { Icon }
import ../rules/drawing { Flags }
import ../state/studio

pub view Verdict() {
  <div class="verdict" class.flagged={studio.is_flagged}>
    if studio.is_flagged {
      <Icon name={icons.circle_alert}/>
    } else if studio.is_blank {
      <Icon name={icons.pencil}/>
    } else {
      <Icon name={icons.circle_check}/>
    }
    <p role="status">
      if studio.is_photo_opening {
        "Opening the photo…"
      } else if studio.is_photo_unreadable {
        "The photo couldn't be opened, so it won't print."
        if not studio.flags.is_clear() { " {wording(studio.flags, studio.is_blank)}" }
      } else {
        {wording(studio.flags, studio.is_blank)}
      }
    </p>
    if not studio.flags.is_clear() {
      <button class="small" on.click={studio.fit()}>"Fit to the paper"</button>
    }
  </div>
}

fn wording(flags: Flags, is_blank: Bool) -> Text {
  if is_blank {
    return "Nothing is drawn yet. Draw on the can or the paper, and the other follows."
  }

  if flags.is_clear() {
    return "The whole picture lands on the paper and shows in the can."
  }

  var sentences = List<Text>()
  if flags.is_photo_missing { sentences.push("The photo runs off the printable paper.") }
  if flags.is_photo_unseen { sentences.push("The photo goes out of the can's sight.") }
  if flags.missing > 0 {
    sentences.push(
      "{flags.missing.with_noun("stroke runs", "strokes run")} off the printable paper."
    )
  }

  if flags.unseen > 0 {
    sentences.push("{flags.unseen.with_noun("stroke goes", "strokes go")} out of the can's sight.")
  }

  "{sentences.join(" ")} The flagged parts won't print."
}
