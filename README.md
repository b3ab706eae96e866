# Who Can Raise Whom

A full-screen terminal program for the coordinator of a volunteer radio network. It reads the volunteers' equipment, the repeater list and the range tests, and shows who can actually talk to whom: directly, through relays, and in a blackout. It only reads its files.

    stet build
    tmp/main example

Press Enter on Ada, then `b`, and open Fay. Without the Bald Knob repeater, Ada needs two relays:

    KX1ADA → KX1BEN → KX1ELI → KX1FAY

    Step 1 of 3: 146.520 FM simplex
      Who     Transmit  Send tone  Receive  Mode  Radio
      KX1ADA  146.520   none       146.520  FM    Handheld (battery)
      KX1BEN  146.520   none       146.520  FM    Mobile (battery)

| Key | What it does |
|-|-|
| ↑ ↓, `j` `k`, Home, End, Page Up, Page Down | Move or scroll |
| Enter or → | Pick a volunteer, which narrows the roster to their contacts. Then open a contact into its settings or its relay chain |
| Esc or ← | Go back |
| `b` | Switch between mains power and a blackout, in which only what has a battery works |
| `o` | Also list those who are out of reach. Each opens into the test or equipment that's missing |
| `p` | Pick the contact under the cursor, to see their own contacts |
| `/` | Find a call sign or a name |
| `q` | Quit |

On the roster, a *group* is everyone who can pass a message to each other. In a blackout, *CUT OFF* there means that someone loses all their contacts, and *loses 4* that they can raise four fewer people. In a picked volunteer's list, *CUT OFF* marks each person that they lose.

## The files
Give it a folder of three CSV files in UTF-8, like those in example/. Every column below has to be there, in any order, and other columns are ignored. Frequencies are in MHz. A tone is a standard CTCSS tone such as `100.0`, a DCS code such as `D023`, or `1750` for a burst. If a row has a mistake, the program prints its file and line, and doesn't start.

**radios.csv** has a row for each radio.

| Column | Holds |
|-|-|
| call, name | Its owner. The name may be blank |
| radio | What the owner calls it, such as `Handheld` |
| transmits | Bands or channels, such as `144-148 446.00625`. Blank for a scanner |
| receives | The same. Blank means what it transmits |
| modes | Any of `FM AM USB LSB`. Blank means FM |
| sends tones | `CTCSS` or `DCS` for all of that kind, or single tones. Blank for none |
| needs tone | The tone that its squelch waits for, if any |
| battery | `yes` if it works in a blackout, or `no` |

**repeaters.csv** has `repeater` (its name), `input`, `output`, `needs tone` (to open it, if any), `sends tone` (on its output, if any) and `battery`.

**tests.csv** has a row for each range test, in one direction. Using a repeater takes a row to it and a row from it.

| Column | Holds |
|-|-|
| date | Such as `2027-01-31`, or blank. A pass counts only if it's dated after every failure of the same path |
| from, to | Who sent and who listened: a call sign or a repeater's name |
| from radio, to radio | Which radio. Blank for a repeater, and optional for someone who has just one |
| frequency, mode | What was used. A blank mode means FM, and a repeater's frequency may be blank |
| heard | `yes` or `no` |

## What's proved
For any network that has been loaded:
- A contact's settings work both ways. Each radio covers its frequencies and mode, every tone that a repeater or a receiver needs is sent, and each path has a passed test in its own direction that's later than any failure.
- If any settings would work both ways, in one mode and with one radio at each end, the two people are found to be in contact.
- Every step of a relay chain is a contact, and no chain has fewer people. Someone is out of reach only if there's no chain at all.
- In a blackout, those settings use only radios and repeaters that have batteries. The people that a picked volunteer loses are exactly those with a chain on mains power and none on batteries.

## What's only tested
Reading the files, the roster's counts, groups and CUT OFF marks, the explanations, and putting all of it on the screen, including the table of settings. Everything from the files' text to the lists is compared with a plain model on 200 random networks. Indexes are checked as it runs.

A thousand volunteers load in a second or two. That time grows with the square of their number.
