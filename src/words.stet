// Short descriptions that several screens share.
import ./network { Radio, Volunteer }

pub fn full_name(volunteer: Volunteer) -> Text {
  if volunteer.name.is_empty() { volunteer.call } else { "{volunteer.call} {volunteer.name}" }
}

pub fn power_source(has_battery: Bool) -> Str {
  if has_battery { "battery" } else { "mains" }
}

pub fn radio_summary(radio: Radio) -> Text {
  modes = radio.modes.map(mode => mode.title).join("/")
  var parts: List<Text> = [power_source(radio.has_battery)]
  if radio.transmits.is_empty() {
    parts.push("only receives {radio.receives.map(band => band.text()).join(" ")} MHz {modes}")
  } else {
    parts.push("{radio.transmits.map(band => band.text()).join(" ")} MHz {modes}")
  }

  if not radio.sends_tones.is_empty() {
    parts.push("sends {radio.sends_tones.map(range => range.text()).join("/")}")
  }

  if radio.needs_tone is some(tone) { parts.push("needs {tone}") }
  "{radio.name}: {parts.join(", ")}"
}
