# Notes

## Open questions about the spec
- **Should a test that the radios couldn't have made be reported?** Here it loads in silence. So if a failure between two LSB-only radios has its mode left blank, it's filed under FM, and their earlier LSB pass still lists the contact. A frequency in kHz, or an offset of `0.6` as a repeater's input, is as silent. The alternative is to warn of such a row, or refuse it.
- **Can a pass from the future count?** Here one that's dated tomorrow, by UTC, outranks today's failure, and a later one proves a path that has never failed, with a warning. The alternative is to ignore both, which loses every dated pass if the clock is behind.
- **Can someone send on one radio and listen on another?** Here they can't, so a scanner never makes a contact, and nor does a ring of one-way paths. The alternative is a contact with two radios at one end.
- **Does a radio's `needs tone` apply outside FM?** Here it applies in every mode, so an FM/LSB radio that needs a tone can't hear an LSB radio that sends none. On most radios it's for FM alone. For now, give such a radio two rows.
- **Does a range test prove a whole band?** Here it proves only the frequency and mode that it was made on, between the two radios that made it. A test from a base station says nothing about the same person's handheld.
- **What if tests disagree?** Here a pass counts only if it's dated later than every failure of the same path. On the same day, or with a date missing, the failure wins. A pass never expires.
- **Are repeaters linked to each other, or digital?** Here they aren't. Each is one FM input and one FM output, and only people relay between them.

## Rules that must always hold
1. If I'm shown a contact, each of us can transmit what the other receives, with any tone that's needed on the way.
2. A range test in one direction never counts for the other.
3. Nobody that I could raise, directly or through others, is left off my list.
4. Every step of a relay chain is a contact, and no chain could use fewer people.
5. In a blackout, nothing that I'm shown depends on a radio or a repeater without a battery, and everyone I'd lose is shown as cut off.
6. A row that can't be understood is reported with its file and line, and is never skipped or guessed at.

## Other rules that a user would notice
- A contact uses one radio at each end, and one mode. Its two directions may be on different frequencies or repeaters. Someone who relays may use a different radio for each step.
- A passed test doesn't override the equipment list. If the radio can't send the tone or cover the frequency, there's no contact.
- A repeater doesn't pass the sender's tone on. A radio that needs a tone hears a repeater only if the repeater sends that tone.
- A repeater isn't a person, so a contact through one is direct.
- Of several ways to talk, the first is on one channel for both directions, then survives a blackout, then needs no repeater. Ways that use two channels are shown only if there's no other.
- Of equally short chains, the one whose last relay is earliest in radios.csv is shown.
- The reasons for no direct contact cover each channel that was tested between the two radios, and each repeater that both were tested with, in either direction.
- A test that's dated after tomorrow counts as undated, and the roster warns of it.
- Call signs and the names of radios and repeaters match in any case. A repeater can't share its name with a call sign, and a call sign can't have two names.
- A frequency or a CTCSS tone has just digits and a point. A sign or an exponent is a mistake, so a repeater's input can't be given as `+0.6`.
- A cell or a heading may have several lines. But if its first line has enough commas to end a row, and a later one enough to start another, it's a mistake, since two stray quotes such as ditto marks may have joined rows into it.
- If a file isn't UTF-8, its bad lines are reported before any other mistake. Reading a file stops where it isn't CSV, as at a quote that isn't closed.
- Mistakes in tests.csv are reported once the other two files have none.
- Groups are numbered from the largest. Of two that are as large, the first has the member who's earliest in radios.csv.
- Lists are in order of call sign, but those who are cut off come first. After them the roster goes by how many people each loses, and a volunteer's list by the fewest relays.
- The lists need a terminal of 60 by 9. The radios below the roster get up to eight lines, and give way to it on a short terminal.
- It exits with 0 after `q`, 130 after Ctrl-C, 1 for a bad file or no terminal, and 2 for a bad command line.
