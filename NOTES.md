# Notes

## Open questions about the spec
- **Does a range test prove a whole band?** Here it proves only the frequency and mode that it was made on, between the two radios that made it. A test from a base station says nothing about the same person's handheld.
- **What if tests disagree?** Here a pass counts only if it's dated later than every failure of the same path. On the same day, or with a date missing, the failure wins. A pass never expires.
- **Are repeaters linked to each other, or digital?** Here they aren't. Each is one FM input and one FM output, and only people relay between them.

## Rules that must always hold
1. If I'm shown a contact, each of us can transmit what the other receives, with any tone that's needed on the way.
2. A range test in one direction never counts for the other.
3. Nobody that I could raise, directly or through others, is left off my list.
4. Every step of a relay chain is a contact, and no chain could use fewer people.
5. In a blackout, nothing that I'm shown depends on a radio or a repeater without a battery, and everyone I'd lose is shown as cut off.
6. A row that can't be understood is reported with its file and line, and is never skipped or guessed at.
