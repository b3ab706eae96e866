test "a frequency is exact, and above zero" {
  expect parse_frequency("146.52") == parse_frequency("146.520000")
  expect parse_frequency("446.00625") == Mhz.units(446_006_250)
  expect parse_frequency(each("", "0", "-146", "146,52", "2m", "146.5200001", "1e99")) is none
}

test "a frequency is shown with three places, or all that it needs" {
  expect frequency_text(146.52) == "146.520" and frequency_text(440) == "440.000"
  expect frequency_text(446.00625) == "446.00625"
}

test "a frequency that's shown reads back the same" (frequency: Mhz) {
  if frequency > 0 {
    expect parse_frequency(frequency_text(frequency)) == frequency
  }
}

// The digits of a number, without the zeros or the point that may pad it.
fn unpadded(number: Str) -> Text {
  (whole, fraction) = number.cut('.')
  "0{whole}.{fraction else ""}0".trim_chars("0")
}

test "a frequency is read only if it's written as it will be shown, apart from padding" {
  for number in ["146.52", "0.6", "5", "0446.006250"] {
    for at in 0..=number.size {
      for code in 0..128 {
        written = "{number[..at]}{Char(u8(code))}{number[at..]}"
        if parse_frequency(written) is some(frequency) {
          expect unpadded(frequency_text(frequency)) == unpadded(written)
        }
      }
    }
  }
}

test "a band includes both of its ends" {
  band = parse_band("144-148") else panic("that's a band")
  expect band.covers(144) and band.covers(148) and band.text() == "144-148"
  expect not band.covers(143.999999) and not band.covers(148.000001)
  expect parse_band("146.52") == Band { low: 146.52, high: 146.52 }
  expect parse_band(each("148-144", "144-", "-148", "144-148-150")) is none
}

test "tones are read as repeater directories write them" {
  expect parse_tone("100") == :ctcss(100.0) and parse_tone("1750") == :burst
  expect parse_tone("d023")?.text() == "DCS 023" and parse_tone("88.5")?.text() == "88.5 Hz"
  expect parse_tone(each("", "100.1", "88.54", "D23", "D089", "D000", "ctcss", "+100", "1e2"))
    is none
}

test "a radio sends only the kinds of tone that it has" {
  expect ToneRange.any_ctcss.includes(:ctcss(88.5)) and ToneRange.any_dcs.includes(:dcs(0o23))
  expect not ToneRange.any_ctcss.includes(each(Tone.dcs(0o23), Tone.burst))
  expect not ToneRange.any_dcs.includes(each(Tone.ctcss(88.5), Tone.burst))

  fitted = parse_tone_range("100.0") else panic("that's a tone")
  expect fitted.includes(:ctcss(100.0)) and not fitted.includes(:ctcss(88.5))
}

// The claims about the table of settings take these texts on trust.
test "every mode and every tone is shown as the one that was read" {
  expect Mode.all.map(mode => mode.title) == ["FM", "AM", "USB", "LSB"]
  expect Mode.all.all(mode => parse_mode(mode.title) == mode)
  for pitch in standard_ctcss { expect parse_tone("{pitch}")?.text() == "{pitch} Hz" }
  for code in 1..512 {
    digits = "{code / 64}{code / 8 % 8}{code % 8}"
    expect parse_tone("D{digits}")?.text() == "DCS {digits}"
  }

  expect parse_tone("1750")?.text() == "1750 Hz burst"
}
