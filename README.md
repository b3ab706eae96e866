# Who Can Raise Whom

A full-screen terminal program for the coordinator of a volunteer radio network. It reads the volunteers' equipment, the repeater list and the range tests, and shows who can actually talk to whom: directly, through relays, and in a blackout. It only reads its files.

    stet build
    tmp/main example

Press Enter on Ada, then `b`, and open Fay. Without the Bald Knob repeater, Ada needs two relays:

    KX1ADA → KX1BEN → KX1ELI → KX1FAY

    Step 1 of 3: 146.520 FM simplex
      Who     Transmit  Send tone  Receive  Mode  Radio
      KX1ADA  146.520   none       146.520  FM    Handheld (battery)
      KX1BEN  146.520   none       146.520  FM    Mobile (battery)

| Key | What it does |
|-|-|
| ↑ ↓, `j` `k`, Home, End, Page Up, Page Down | Move or scroll |
| Enter or → | Pick a volunteer, which narrows the roster to their contacts. Then open a contact into its settings or its relay chain |
| Esc or ← | Go back |
| `b` | Switch between mains power and a blackout, in which only what has a battery works |
| `o` | Also list those who are out of reach. Each opens into the test or equipment that's missing |
| `p` | Pick the contact under the cursor, to see their own contacts |
| `/` | Find a call sign or a name |
| `w` | On the roster, read all the warnings, if there are any. Their page only scrolls, goes back or quits |
| `q` | Quit |

On the roster, a *group* is everyone who can pass a message to each other. In a blackout, *CUT OFF* there means that someone loses all their contacts, and *loses 4* that they can raise four fewer people. In a picked volunteer's list, *CUT OFF* marks each person that they lose.

## The files
Give it a folder of three CSV files in UTF-8, like those in example/. Every column below has to be there, in any order, and other columns are ignored. Frequencies are in MHz. A tone is a standard CTCSS tone such as `100.0`, a DCS code such as `D023`, or `1750` for a burst. If a row has a mistake, the program prints its file and line, and doesn't start.

**radios.csv** has a row for each radio.

| Column | Holds |
|-|-|
| call, name | Its owner. The name may be blank |
| radio | What the owner calls it, such as `Handheld` |
| transmits | Bands or channels, such as `144-148 446.00625`. Blank for a scanner |
| receives | The same. Blank means what it transmits |
| modes | Any of `FM AM USB LSB`. Blank means FM |
| sends tones | `CTCSS` or `DCS` for all of that kind, or single tones. Blank for none |
| needs tone | The tone that its squelch waits for in FM, if any. In AM, USB and LSB no tone is needed or sent |
| battery | `yes` if it works in a blackout, or `no` |

**repeaters.csv** has `repeater` (its name), `input`, `output`, `needs tone` (to open it, if any), `sends tone` (on its output, if any) and `battery`.

**tests.csv** has a row for each range test, in one direction. Using a repeater takes a row to it and a row from it.

| Column | Holds |
|-|-|
| date | Such as `2027-01-31`, or blank. A pass counts only if it's dated after every failure of the same path |
| from, to | Who sent and who listened: a call sign or a repeater's name |
| from radio, to radio | Which radio. Blank for a repeater, and optional for someone who has just one |
| frequency, mode | What was used. A blank mode means FM, and a repeater's frequency may be blank |
| heard | `yes` or `no` |

The roster warns of a test, passed or failed, that its radios couldn't have made: one of them lacks its mode, the sender can't transmit its frequency, or the listener can't receive it. With a repeater, that's FM and the repeater's input or output. Tones and batteries play no part. The row still counts as it's written, so until you mend a mistyped failure, its contact may stay listed. A date after tomorrow gets a warning too.

## What's proved
For any network that has been loaded:
- **Contacts.** A contact's settings work both ways. Each radio covers its frequencies and mode, every tone that a repeater or a receiver needs in FM is sent, and each path has a passed test in its own direction that's later than any failure. If any settings would work both ways, in one mode and with one radio at each end, the two people are found to be in contact. In AM, USB and LSB the settings have no tone, and no tone that a radio needs or can't send costs it a contact.
- **Chains.** Every step of a relay chain is a contact, and no chain has fewer people. Someone is out of reach only if there's no chain at all. If you can raise me, I can raise you.
- **Blackouts.** Those settings use only radios and repeaters that have batteries, and a blackout adds no contact. The people that a picked volunteer loses are exactly those with a chain on mains power and none on batteries.
- **The roster.** The Direct, Relayed and *loses* counts are exact. Two people share a group just if they can raise each other. In a blackout, someone is CUT OFF just if they have a contact on mains power and none on batteries.
- **Lists.** After any actions, the roster has everyone, and a volunteer's list has everyone that they can raise on mains power, unless a search narrows it. What the list holds about each of them is for that volunteer, and for the power that's chosen.
- **Settings.** Each table of settings, and each channel in the Through column, comes from a contact between those two people on the power that's chosen. A chain has a table for each step, in order. A table's cells hold each direction's frequencies, tone and mode, and its radio.

These proofs stop at the numbers, lists and cells. Spelling out a frequency, a tone, a mode or a channel, and drawing it all on the screen, is only tested.

For the files, from the rows that the CSV library finds:
- If the files load, there's one radio, repeater or range test for each row that isn't blank.
- There are as many warnings of an impossible test as there are tests that their radios couldn't have made, and the screens are handed every warning.
- A range test gets one such warning, with its row's line, if its radios couldn't have made it, and otherwise none. It removes no earlier warning.
- A row is added only if its `battery` or `heard` says yes or no, and it's added as it says. A `needs tone` or a `sends tone` counts as no tone only if it's blank.
- A range test is added in the direction of its `from` and `to`, going by the loader's list of names. Adding a row changes no earlier radio, repeater or test.

The last three are about the step that adds one row. That each row is given to that step, and that nothing else changes the result, is only tested. None of these says that a good file is accepted, or where a mistake is reported. No proof says that the program can't panic.

## What's only tested
- The rest of reading the files: finding each cell by its heading, what the other cells mean, the list of names, who owns each radio, which of someone's radios a test names, that a test with a repeater gets its frequency and FM, dates in the future, stray quotes, and the file and line of each mistake. Random networks are written in untidy layouts, and with mistakes in each column that can have one.
- Which way to talk comes first, that every way is shown, which of two equal chains is used, the order of lists, the groups' numbers and the totals above each list.
- Which radio, mode or frequency a warning blames, its words, and the page of warnings.
- The explanations, including the page of someone who's cut off.
- The keys, the search and the terminal.

The roster, every list and every page are read off the screen on 200 random networks, on mains power and in a blackout, and compared with a plain model that starts from the files' cells. That includes the reason that each channel doesn't work, and every warning. Indexes are checked as the program runs.

A thousand volunteers load in under a second if they have one radio each and share one repeater, and in about four if they have two radios and share three. That time grows with the square of the number of radios, and with the channels that they share.
