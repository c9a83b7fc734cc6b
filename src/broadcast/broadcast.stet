// A match as one animated SVG, which needs no script and starts again when it ends.
//
// It may be pasted into a page with others, where an id means the first element that has it. So its
// ids are its own, and since a copy of it still shares them, nothing animated is referred to by id.
import fnv
import markup
import duel/hall { Team, arm_count, team_at }
import duel/replay { Replay }
import ./arms
import ./camera
import ./captions { captions }
import ./conveyor { conveyor }
import ./effects
import ./schedule { Schedule }
import ./score_bar { score_bar }

const art: Html = embed "art.svg"
const stands: Html = embed "stands.svg"

pub fn broadcast(replay: Replay) -> Text {
  schedule = Schedule.of(replay)
  picture: Html = """
    <svg xmlns="http://www.w3.org/2000/svg" viewBox="0 0 1280 720" font-family="Helvetica, Arial, sans-serif" text-anchor="middle" style="background: #060810">
    <title>The Night Shift Bows Back</title>
    {art}
    {stands}
    <rect width="1280" height="720" fill="#060810"/>
    {camera.film(schedule, scene(replay, schedule))}
    {camera.title_card(schedule)}
    {camera.after_titles(schedule, score_bar(replay, schedule))}
    {captions(replay, schedule)}
    </svg>

    """
  with_own_ids(picture.xml())
}

// Begins each id, and each reference to one, with a hash of the whole picture.
fn with_own_ids(take svg: Text) -> Text {
  prefix = "m{fnv.hash_64(svg).hex(16)}-"
  for opening in [` id="`, ` id='`, `href="#`, `href='#`, `url(#`] {
    svg = svg.replace(opening, opening + prefix)
  }

  svg
}

// From the back of the hall to the front.
fn scene(replay: Replay, schedule: Schedule) -> Html {
  """
    <use href="#stands"/>
    <use href="#plant"/>
    {conveyor(replay, schedule)}
    {team_arms(replay, schedule, :amber)}
    {team_arms(replay, schedule, :cobalt)}
    {effects.flashes(replay, schedule)}
    {effects.debts(replay, schedule)}

    """
}

fn team_arms(replay: Replay, schedule: Schedule, team: Team) -> List<Html> {
  var drawn = List<Html>()
  for station in 0..arm_count {
    if team_at(station) == team { drawn.push(arms.arm(replay, schedule, station)) }
  }

  drawn
}
