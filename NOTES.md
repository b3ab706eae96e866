# Notes

## Open questions about the spec
None.

## Rules that must always hold
1. If I'm shown a contact, each end can transmit what the other receives, with any tone that's needed in FM. A tone never costs me a contact in another mode.
2. A range test in one direction never counts for the other.
3. Nobody that I could raise, directly or through others, is left off my list.
4. Every step of a relay chain is a contact, and no chain could use fewer people.
5. In a blackout, nothing that I'm shown depends on a radio or a repeater without a battery, and everyone I'd lose is shown as cut off, or as off the air if they are.
6. A row that can't be understood is reported with its file and line, and is never skipped or guessed at.
7. Every range test that its radios couldn't have made is among the warnings that I can read, and no other is warned of as impossible.
8. Nothing that I'm shown as working depends on anything that's off the air, and nobody that I could still raise is shown as lost.
9. A row's stranded people are exactly those who are stranded when I take it off.
10. A chain that's said to work in a blackout does work in one, on the very settings shown.
11. A chain that's said to need mains power has a step that a blackout would break.
12. Every FM test between two people on a listed repeater's frequency is warned of as that, and no other test is.
13. Typing a row's whole call sign or station name and pressing Enter acts on that row.
14. A CUT OFF row blames a broken step from me, or from someone I can raise, to someone I can't.

## Other rules that a user would notice
- A contact uses one radio at each end, and one mode, so a scanner never makes one. Its two directions may be on different frequencies or repeaters. Someone who relays may use a different radio for each step.
- A range test proves only its own frequency, mode and two radios.
- A pass counts only if it's dated after every failure of its path. On the same day, or with a date missing, the failure wins. A pass never expires.
- A pass dated tomorrow, by UTC, counts, for the sake of time zones. A test that's dated later counts as undated, with a warning.
- A passed test doesn't override the equipment list. If the radio can't send the tone or cover the frequency, there's no contact.
- Repeaters are FM, and aren't linked. Only people relay between them.
- A repeater doesn't pass the sender's tone on. A radio that needs a tone hears a repeater only if the repeater sends that tone.
- A repeater isn't a person, so a contact through one is direct.
- Of several ways to talk, the first is on one channel for both directions, then survives a blackout, then needs no repeater. Ways that use two channels are shown only if there's no other.
- A chain *lasts* if each of its steps would still be a contact in a blackout, with whatever is off the air still off.
- Of equally short chains, one that lasts is shown if there is one, and it's the one that a blackout would show. In a blackout, or if none lasts, it's the one whose last relay is earliest in radios.csv, and so on back to the start.
- On mains power, the line under a relay chain's call signs says whether it lasts. If it does, each step has the settings that a blackout would show, even on two channels. If not, each has the first way to talk on mains power. A direct contact's settings don't depend on this.
- Someone who's cut off is explained by the usual chain, which is the one that mains power shows with everything on the air. It gets no line on whether it lasts.
- The reasons for no direct contact cover each channel that was tested between the two radios, and each repeater that both were tested with, in either direction.
- An impossible test gets one warning, for the first of these that's lacking: the sender's mode, the sender's frequency, the listener's mode, the listener's frequency. A warning of its date comes before that.
- A test on a repeater's frequency gets one warning of that, after its others. It names the first such repeater in repeaters.csv.
- The roster shows the first warning, and counts the rest. On the page of warnings `b` does nothing, so that Esc finds the roster as it was left.
- Call signs and the names of radios and repeaters match in any case. A repeater can't share its name with a call sign, and a call sign can't have two names.
- A frequency or a CTCSS tone has just digits and a point. A sign or an exponent is a mistake, so a repeater's input can't be given as `+0.6`.
- A cell or a heading may have several lines. But it's a mistake if it begins, apart from spaces, with a comma or a line break, or if its first line has enough commas to end a row and a later one enough to start another, since two stray quotes such as ditto marks may have joined rows into it. The first kind is reported even in a row that's otherwise blank, and in place of a wrong number of cells or a missing heading.
- If a file isn't UTF-8, its bad lines are reported before any other mistake. Reading a file stops where it isn't CSV, as at a quote that isn't closed.
- Mistakes in tests.csv are reported once the other two files have none.
- Groups are numbered from the largest. Of two that are as large, the first has the member who's earliest in radios.csv.
- Lists are in order of call sign, but those who are cut off come first, and those who are off the air last. Apart from those who are off, the roster then goes by how many people each loses, and a volunteer's list by the fewest relays.
- Losses are measured against the usual network: mains power, with everything on the air. The totals have *cut off* in a blackout or while anything is off, and *off the air* if they count anyone.
- A volunteer is off the air just when all their radios are. Having no battery in a blackout isn't being off the air.
- Someone who's off the air counts in nobody's *loses*, nor as cut off, out of reach or having no contacts. If they're usually out of my reach, they're in my total of those off the air, but are only listed after `o`.
- If a radio or a repeater is off the air and has no battery, the reason given is that it's off the air. Either is blamed only for a channel that would otherwise work. On mains power, no reason blames a blackout.
- A row of the page of stations strands, in each group as it is now, everyone outside the largest group that would remain of it, or all of them if none would. Of two as large, the one with the member who's earliest in radios.csv remains. Nobody who'd be off the air is stranded.
- Those rows go by most stranded and then by name, in any case, with those that are off last. They move only when the page opens or the power changes.
- A search of that page matches a row's own name or its volunteer's, and not those that it strands. Only Enter switches a row, and → doesn't. Leaving the page finds the roster's cursor on the same person.
- As I type a search, the cursor goes to the row with just that call sign or station name. Failing that, it stays on its row if that still matches, or else goes to the first, and then takes a volunteer's row in place of their radio's if both match. It doesn't move while the search is empty.
- What's off the air lasts until I quit, and changes no file and no warning.
- With 200 volunteers, who have two radios each and share three repeaters, each key answers within a second. Repeaters that no test names make little difference to that, and are still listed and switched like any other.
- The lists need a terminal of 60 by 9. The radios below the roster get up to eight lines, and give way to it on a short terminal. So does a long warning above it, which is whole on the page of warnings.
- It exits with 0 after `q`, 130 after Ctrl-C, 1 for a bad file or no terminal, and 2 for a bad command line.
