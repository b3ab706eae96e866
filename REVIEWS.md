# Reviews

## 2027-01-09, of b3a4fed
One bug was found, in reading the files. None was found in contacts, chains or their settings.

### Bug: ditto marks hide a failed test whose row is a comma short
KA and KB each have one FM radio for 144-148, and there are no repeaters. This is tests.csv, typed by hand. Line 4 lacks the comma for its blank mode:

    date,from,from radio,to,to radio,frequency,mode,heard,notes
    2026-10-01,KA,,KB,,146.520,,yes,windy
    2026-10-01,KB,,KA,,146.520,,yes,"
    2026-11-01,KA,,KB,,146.520,no,"

- **Right answer:** a mistake in tests.csv, with its line. Rule 6 of NOTES.md says that a row that can't be understood is never skipped. Either slip alone, the ditto marks or the missing comma, is reported.
- **What it did:** it started with no warning, and showed KA and KB as direct contacts in one group, although their latest test failed.

It takes both slips at once. The program does follow the narrower line of NOTES.md on cells with several lines, so that line and rule 6 disagree here.

### For the owner to decide
These follow the written rules, but could hurt a user. The first three are in the example.
1. **A list can blame an outage that isn't why someone is cut off.** Take KX1BEN and Water Tower off the air, and pick Eli. Cho and Ida are CUT OFF, with `off the air: KX1BEN's Mobile`. But Eli still raises Ada through Fay, and putting Ben back leaves them both cut off. The list gives the usual chain's first break, and only their pages name Water Tower. Should the list name the outage that matters?
2. **A shorter chain that needs mains power beats a longer one that lasts.** From Ada, Gus opens into KX1ADA → KX1FAY → KX1GUS, which needs mains power. Nothing on that page says that `b` would show one that lasts, with three relays. This is the open question in NOTES.md.
3. **A direct contact can look as if it would last.** From Ben, Kit opens into Bald Knob's settings, with `(battery)` on both rows and no word that the repeater has none. After `b`, Kit is cut off. The ticket left direct contacts as they were. Should they get the line that chains do?
4. **A mistyped failure leaves its contact listed.** After passes both ways on 146.520, a later failure typed as 164.520 is warned of on the roster. The volunteer's list and the settings show the contact with no warning.
5. **The page of stations can take 20 seconds a key.** Give 1,000 volunteers two radios each, and three shared repeaters with no batteries. In a blackout, that page took 12 to 20 s to appear, with no sign that it was working. README.md said about ten. With 200 volunteers, no key took over 0.2 s.

### What was tried
All of it was on the built program, in a terminal.
- 60 random networks of seven people, half with something off the air, against a new model of the rules. They had tones, repeaters, sideband, split channels and failed tests. That compared about 1,000 pages on each power, with 329 relay chains on mains power: the relays, the verdict, the settings, that a lasting chain matches `b`, that the list matches the page, and the usual chain. Nothing differed.
- Files with a byte-order mark, CR LF, bare CR, no rows, repeated rows and headings, a last row cut short, odd numbers and tones, control characters, and wide or long names. All were read rightly, or refused with their line. A file that's a link out of the folder is refused as `access is denied`.
- Keys typed in one burst, searches, switching a row twice, `b` on a scrolled page, a chain of 300 people, and resizing down to 1 by 1.
- Times for 200 and 1,000 volunteers: on shared repeaters, with simplex too, in one line, and with no contacts.

## 2027-01-09, of e39d482
This looked where the review above didn't. It found one small bug, of speed, and no wrong answer against the rules. The code hasn't changed, so the bug and the questions above are still open.

### Bug: repeaters that nobody uses slow each key of a roll call
Give each volunteer two FM radios for 144-148, one with a battery. Each radio has passed both ways with each of three repeaters, which have batteries and no tones. Then add 500 rows to repeaters.csv that no test names, as if a region's whole directory had been pasted in. Press `s`, Enter and `b`.

- **Right answer:** each key as quick as without those rows, since they carry nothing and always strand 0. NOTES.md promises a second for 200 volunteers who have two radios each and share three repeaters. README.md says about twenty at most for a thousand.
- **What it did:** each of those keys took this long, so ticking off ten absent people among a thousand would take over five minutes.

| Volunteers | Just the three repeaters | With the 500 unused ones |
|-|-|-|
| 200 | 0.04 s | 1.5 to 1.8 s |
| 1,000 | 1 s | 32 to 34 s |

### For the owner to decide
These follow the written rules, but could hurt a user.
1. **Typing a whole call sign can take off just one radio.** In the example, press `s` and `/`, type `KX1FAY`, and press Enter. Only `KX1FAY's Mobile` goes off, since it strands more than Fay does and so is listed first. Gus is still shown Fay as a direct contact, though the coordinator meant that she's away. It's the same for `KX1ADA` in a blackout. The cursor does show which row it will be. Should an exact name get the cursor?
2. **A test through a repeater that's entered from person to person counts as simplex, with no warning.** KA and KB have batteries, and talk only through Hill, which has none and sends on 146.940. Enter that as KA to KB and KB to KA on 146.940. In a blackout they're shown as a direct contact on `146.940 FM simplex`, which was never tried. Likewise, if they passed with Hill properly, a later failure from KA to KB on 146.940 leaves their contact listed. README.md does say how to enter these. Should a test between two people on a repeater's frequency get a warning?
3. **A spreadsheet's ditto mark is taken as a call sign.** Put `"` under `call` and `name` for someone's second radio, which CSV writes as `""""`. It loads with no warning, and that radio belongs to a new volunteer called `"`, who is on the roster.

### What was tried
All of it was on the built program, in a terminal.
- The roster and the page of stations, against a new model, after random runs of moving, Enter, searching, `b` and `c`. That was 3,000 screens on 100 networks, with several radios each, scanners, tones, retests and future dates. It compared the counts, groups, marks, totals, stranded people and order, and the cursor on the page of stations. Nothing differed.
- Tab, pasting and a click; searches with no match; empty lists; long call signs and names at 60 and 80 columns; and ten radios for one person.
- The lines of warnings after blank rows and notes of several lines, and 100,000 warnings. Files in UTF-16 or with semicolons, and frequencies with too many digits, are refused. Folders with odd names, or reached by a link or `..`, are read.
- Ctrl-Z with a resize, closing the terminal, pipes, and Ctrl-C, SIGTERM and SIGHUP during a slow key. The terminal is put back after each of those three, but Ctrl-C waits for the key to finish, which took 14 s.
- Times with 40 to 100 repeaters in use. For 1,000 volunteers on 100, each Enter on the page of stations took 16 s on mains power.
