// The one camera, which watches the floor, and between beats drifts over the empty seats.
import markup
import ./schedule { Occasion, Schedule, pull_back }
import ./track { Millis, Track, shown }

// The point of the scene that is at the frame's top left corner, and the zoom in percent.
data Shot { x: Int, y: Int, zoom: Int }

const floor_shot = Shot { x: 0, y: 0, zoom: 100 }

// Each pan passes something that was left behind in stands.svg.
table shots(occasion: Occasion) -> (Shot, Shot) {
  :opening        => (Shot { x: 0, y: -330, zoom: 160 }, Shot { x: 300, y: -300, zoom: 160 })
  :first_casualty => (Shot { x: 820, y: -110, zoom: 280 }, Shot { x: 660, y: -110, zoom: 280 })
  :defeat         => (Shot { x: 40, y: -180, zoom: 280 }, Shot { x: 200, y: -180, zoom: 280 })
  :closing        => (Shot { x: 480, y: -280, zoom: 240 }, Shot { x: 740, y: -400, zoom: 240 })
}

type Camera { zoom: Track, offset: Track }

fn Camera.move(edit self, start: Millis, end: Millis, shot: Shot) {
  @zoom.glide(start, end, [shot.zoom])
  @offset.glide(start, end, [-shot.x, -shot.y])
}

// Shows the scene through the camera. Animating a nested svg's viewBox would be shorter, but
// Chromium gives each svg element a clock of its own.
pub fn film(schedule: Schedule, scene: Html) -> Html {
  var camera = Camera { zoom: Track(:scale, [floor_shot.zoom]), offset: Track(:translate, [0, 0]) }
  for pan in schedule.pans {
    (from, to) = shots(pan.occasion)
    camera.move(pan.start, pan.start, from)
    camera.move(pan.start, pan.end, to)
    match pan.occasion {
      :opening => camera.move(pan.end, pan.end + pull_back, floor_shot)
      :first_casualty | :defeat => camera.move(pan.end, pan.end, floor_shot)
      :closing => {}
    }
  }

  """
    <g clip-path="url(#frame)"><g transform="scale(.01)">
    <g id="zoom" transform="scale(100)">{camera.zoom.animation(schedule.length)}
    <g id="offset">{camera.offset.animation(schedule.length)}
    {scene}
    </g></g></g></g>

    """
}

pub fn title_card(schedule: Schedule) -> Html {
  shown("<use href='#title-card'/>", 0, schedule.pans[0].end, schedule.length, fade: 900)
}

// Keeps an overlay out of the way of the title card.
pub fn after_titles(schedule: Schedule, overlay: Html) -> Html {
  titles_end = schedule.pans[0].end
  var opacity = Track(:opacity, [0])
  opacity.glide(titles_end, titles_end + pull_back, [1])
  "<g>{opacity.animation(schedule.length)}{overlay}</g>"
}
