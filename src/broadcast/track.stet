// Keyframes for one attribute. Every track spans the whole broadcast, so they all loop together.
import markup

// A time from the start of the broadcast.
pub type Millis = Int

pub table Attribute | tag: Str           | target: Str {
  opacity           | "animate"          | `attributeName="opacity"`
  width             | "animate"          | `attributeName="width"`
  points            | "animate"          | `attributeName="points"`
  scale             | "animateTransform" | `attributeName="transform" type="scale"`
  translate         | "animateTransform" | `attributeName="transform" type="translate"`
}

data Key { at: Millis, value: List<Int> }

pub type Track { attribute: Attribute, keys: List<Key> } where keys.size > 0

const ease = ".4 0 .4 1"

pub fn Track.new(attribute: Attribute, value: [Int]) -> Track {
  Track { attribute, keys: [Key { at: 0, value }] }
}

// Holds the last value until `start`, and eases to a new one by `end`.
pub fn Track.glide(edit self, start: Millis, end: Millis, value: [Int]) {
  require @last().at <= start <= end

  if @last().at < start { @keys.push(Key { at: start, value: @last().value }) }
  @keys.push(Key { at: end, value })
}

pub fn Track.jump(edit self, at: Millis, value: [Int]) { @glide(at, at, value) }

fn Track.last(self) -> read Key { @keys[@keys.size - 1] }

// Returns the element that animates its parent, in a broadcast that lasts for `length`.
pub fn Track.animation(self, length: Millis) -> Html {
  require length > 0 and @last().at <= length

  var keys = copy @keys
  keys.push(Key { at: length, value: @last().value })
  times = keys.map(key => (F64(key.at) / F64(length)).to_fixed(6)).join(";")
  values = keys.map(key => spaced(key.value)).join(";")
  splines = List.filled(keys.size - 1, ease).join(";")

  // An Html literal takes no data in `values`. Only numbers and this file's constants go in here.
  markup.any_html(
    "<{@attribute.tag} {@attribute.target} dur=\"{length}ms\" repeatCount=\"indefinite\""
      + " calcMode=\"spline\" keyTimes=\"{times}\" values=\"{values}\" keySplines=\"{splines}\"/>"
  )
}

pub fn spaced(numbers: [Int]) -> Text { numbers.map(number => "{number}").join(" ") }

// Shows some content from `start` until `end`. It fades in and out within that time.
pub fn shown(content: Html, start: Millis, end: Millis, length: Millis, fade: Millis = 0) -> Html {
  var opacity = Track(:opacity, [0])
  opacity.glide(start, start + fade, [1])
  opacity.glide(end - fade, end, [0])
  "<g opacity=\"0\">{opacity.animation(length)}{content}</g>"
}
