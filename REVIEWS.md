# Reviews

## 2027-01-09, of b3a4fed
One bug was found, in reading the files. None was found in contacts, chains or their settings.

### Bug: ditto marks hide a failed test whose row is a comma short
KA and KB each have one FM radio for 144-148, and there are no repeaters. This is tests.csv, typed by hand. Line 4 lacks the comma for its blank mode:

    date,from,from radio,to,to radio,frequency,mode,heard,notes
    2026-10-01,KA,,KB,,146.520,,yes,windy
    2026-10-01,KB,,KA,,146.520,,yes,"
    2026-11-01,KA,,KB,,146.520,no,"

- **Right answer:** a mistake in tests.csv, with its line. Rule 6 of NOTES.md says that a row that can't be understood is never skipped. Either slip alone, the ditto marks or the missing comma, is reported.
- **What it did:** it started with no warning, and showed KA and KB as direct contacts in one group, although their latest test failed.

It takes both slips at once. The program does follow the narrower line of NOTES.md on cells with several lines, so that line and rule 6 disagree here.

### For the owner to decide
These follow the written rules, but could hurt a user. The first three are in the example.
1. **A list can blame an outage that isn't why someone is cut off.** Take KX1BEN and Water Tower off the air, and pick Eli. Cho and Ida are CUT OFF, with `off the air: KX1BEN's Mobile`. But Eli still raises Ada through Fay, and putting Ben back leaves them both cut off. The list gives the usual chain's first break, and only their pages name Water Tower. Should the list name the outage that matters?
2. **A shorter chain that needs mains power beats a longer one that lasts.** From Ada, Gus opens into KX1ADA → KX1FAY → KX1GUS, which needs mains power. Nothing on that page says that `b` would show one that lasts, with three relays. This is the open question in NOTES.md.
3. **A direct contact can look as if it would last.** From Ben, Kit opens into Bald Knob's settings, with `(battery)` on both rows and no word that the repeater has none. After `b`, Kit is cut off. The ticket left direct contacts as they were. Should they get the line that chains do?
4. **A mistyped failure leaves its contact listed.** After passes both ways on 146.520, a later failure typed as 164.520 is warned of on the roster. The volunteer's list and the settings show the contact with no warning.
5. **The page of stations can take 20 seconds a key.** Give 1,000 volunteers two radios each, and three shared repeaters with no batteries. In a blackout, that page took 12 to 20 s to appear, with no sign that it was working. README.md said about ten. With 200 volunteers, no key took over 0.2 s.

### What was tried
All of it was on the built program, in a terminal.
- 60 random networks of seven people, half with something off the air, against a new model of the rules. They had tones, repeaters, sideband, split channels and failed tests. That compared about 1,000 pages on each power, with 329 relay chains on mains power: the relays, the verdict, the settings, that a lasting chain matches `b`, that the list matches the page, and the usual chain. Nothing differed.
- Files with a byte-order mark, CR LF, bare CR, no rows, repeated rows and headings, a last row cut short, odd numbers and tones, control characters, and wide or long names. All were read rightly, or refused with their line. A file that's a link out of the folder is refused as `access is denied`.
- Keys typed in one burst, searches, switching a row twice, `b` on a scrolled page, a chain of 300 people, and resizing down to 1 by 1.
- Times for 200 and 1,000 volunteers: on shared repeaters, with simplex too, in one line, and with no contacts.
