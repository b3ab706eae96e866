# Who Can Raise Whom

This is a full-screen terminal program for the coordinator of a volunteer radio network. It reads the volunteers' equipment, the repeater list and the results of range tests. Then it shows who can actually talk to whom, directly or through relays, and who would be cut off by a blackout or by a station going off the air. It never changes your files.

## Try the example
Build the program, and open the network in example/:

    stet build
    tmp/main example

Press Enter to pick Ada, and `b` for a blackout. Then type `/fay` and press Enter. The Bald Knob repeater has no battery, so Ada needs two relays to raise Fay. The page begins:

    KX1ADA → KX1BEN → KX1ELI → KX1FAY

    Step 1 of 3: 146.520 FM simplex
      Who     Transmit  Send tone  Receive  Mode  Radio
      KX1ADA  146.520   none       146.520  FM    Handheld (battery)
      KX1BEN  146.520   none       146.520  FM    Mobile (battery)

Esc goes back, and `q` quits.

## Enter your own network
Put three CSV files in a folder, like those in example/, and run `tmp/main FOLDER`. Save them as UTF-8. Every column below has to be there, in any order, and other columns are ignored. If a row has a mistake, the program prints its file and line, and doesn't start.

Frequencies are in MHz. A tone is a standard CTCSS tone such as `100.0`, a DCS code such as `D023`, or `1750` for a burst.

**radios.csv** has a row for each radio.

| Column | Holds |
|-|-|
| call, name | Its owner. The name may be blank |
| radio | What the owner calls it, such as `Handheld` |
| transmits | Bands or channels, such as `144-148 446.00625`. Blank for a scanner |
| receives | The same. Blank means what it transmits |
| modes | Any of `FM AM USB LSB`. Blank means FM |
| sends tones | `CTCSS` or `DCS` for all of that kind, or single tones. Blank for none |
| needs tone | The tone that its squelch waits for in FM, if any. The other modes use no tones |
| battery | `yes` if it works in a blackout, or `no` |

**repeaters.csv** has a row for each repeater.

| Column | Holds |
|-|-|
| repeater | Its name |
| input, output | The frequencies that it listens and sends on |
| needs tone, sends tone | The tone that opens it, and the one on its output. Blank for none |
| battery | `yes` or `no` |

**tests.csv** has a row for each range test, in one direction. Using a repeater takes a row to it and a row from it.

| Column | Holds |
|-|-|
| date | Such as `2027-01-31`, or blank. A pass counts only if it's dated after every failure of the same path |
| from, to | Who sent and who listened: a call sign or a repeater's name |
| from radio, to radio | Which radio. Blank for a repeater, and optional for someone who has just one |
| frequency, mode | What was used. A blank mode means FM, and a repeater's frequency may be blank |
| heard | `yes` or `no` |

The roster warns of three kinds of test, whether they passed or failed:
- A test that's dated after tomorrow counts as undated.
- A test is impossible if one of its radios lacks its mode, the sender can't transmit its frequency, or the listener can't receive it. It counts as it's written.
- An FM test between two people on a listed repeater's input or output may have gone through that repeater. It counts as simplex.

## Keys
| Key | What it does |
|-|-|
| ↑ ↓, `j` `k`, Home, End, Page Up, Page Down | Move or scroll |
| Enter or → | Pick a volunteer, to list their contacts. Then open a contact into its settings or its relay chain |
| Esc or ← | Go back |
| `b` | Switch between mains power and a blackout, in which only what has a battery works |
| `o` | Also list those who are out of reach. Each opens into the test or equipment that's missing |
| `p` | Pick the contact under the cursor, to see their own contacts |
| `/` | Find a call sign or a name |
| `s` | On the roster, open the page of stations. There Enter takes a row off the air or puts it back, and `c` puts everything back |
| `w` | On the roster, read all the warnings, if there are any |
| `q` | Quit |

## Reading the screens
**The roster** numbers each *group*, which is everyone who can pass a message to each other. It measures losses against the *usual* network, which has mains power and everything on the air. *CUT OFF* means that someone has lost all their contacts, and *loses 4* that they can no longer raise four people who are on the air. Someone whose radios are all off is *OFF AIR*.

**A volunteer's list** marks each person that they lose as *CUT OFF*. That row blames the step of the usual chain that leads on from the last person whom the volunteer can still raise, or else its first step. Open the row to see every step.

**A relay chain** has the fewest people possible. It *lasts* if each step would still be a contact in a blackout, with whatever is off the air still off. Of the shortest chains, one that lasts is preferred, and it has the relays and settings that you'd see after `b`, so nobody has to retune. On mains power, the line under a chain's call signs says whether it would work in a blackout.

**The page of stations** lists each repeater, each volunteer, and each radio of those who have several. Beside each are the people that it would *strand* if it went off the air as things are now. In each group, those are the people who would stay on the air, but outside the largest group that remained of it. What you take off carries nothing on any screen until you put it back or quit. The rows move only when the page opens or the power changes, so you can work down a roll call.

## Limits
- **Stray quotes can hide rows,** since CSV joins everything between two quotes into one cell. So don't use `"` as a ditto mark. A cell or a heading of several lines is refused, even if it was meant as a note, if it begins with a comma or a line break, apart from spaces, or has enough commas to end one row and start another. But a quote with text after it, as in `"weak`, can still hide the rows down to the next quote if they're also short of commas. A ditto mark that a spreadsheet saves hides no row, and is read as the text `"`, even as a call sign.
- **A warning mends nothing.** Until you correct a mistyped failure, its contact may stay listed. If a test through a repeater is entered from person to person, a pass may show a simplex contact that nobody tried, even in a blackout, and a failure doesn't count against the repeater. There's no warning if that repeater isn't listed or the frequency is slightly off, and a test that really was simplex keeps its warning.
- **A CUT OFF row blames one step of one chain.** A later step may be broken too, so mending that one may not be enough, and mending another chain may do as well.
- **A chain that needs mains power may hide a longer one that doesn't.** Press `b` to find out.
- **The page of stations is slow on a very large network.** Suppose that everyone has two radios and shares three repeaters. A thousand volunteers then load in under a second, which grows with the square of the number of radios and with the channels that they share. Opening that page, switching a row or changing the power there takes a quarter of a second at most for 200 volunteers. It grows with the cube of their number, to between one and about twenty seconds for a thousand. It's slowest when most people have no contacts. Another 500 repeaters that no test names add next to nothing.

## What's proved
These hold for any network once it's loaded, on either power and whatever is off the air:
- **Contacts.** Two people are in contact exactly when some settings work both ways, in one mode and with one radio at each end. Each radio covers its frequencies and mode, and every tone that's needed in FM is sent. Tones never cost a contact in another mode. Each direction has passed its own range test, later than any failure of that path.
- **Chains.** Every step is a contact, and no chain has fewer people. Someone is out of reach only if there's no chain at all. If you can raise me, I can raise you.
- **Chains that last.** If any of the shortest chains lasts, so does the one that's chosen, and that goes for the usual chain too. On mains power, a chain is said either to work in a blackout, and does on the settings given, or to need mains power, and has a step that a blackout would break. In a blackout, neither is said.
- **Outages.** Nothing that's given as working uses a station that's off the air, or in a blackout one without a battery. An outage never adds a contact. A volunteer loses exactly those on the air who usually have a chain and now have none. A CUT OFF row blames a usual contact that's now broken, from the volunteer or someone that they can raise, to someone that they can't.
- **Stations.** Each row has exactly the people who are stranded once you take it off. Switching stations changes no others, putting everything back leaves nothing off, and changing the power leaves the same stations off.
- **The roster.** The Direct, Relayed and *loses* counts are exact, and so is who shares a group, who is cut off and who is off the air.
- **Lists.** Unless you're searching, the roster has everyone, and a volunteer's list has everyone that they can usually raise. A list is never left over from another volunteer, or from other conditions.
- **Settings.** Each table of settings, and each channel in the Through column, comes from a contact between those two people as things are now. A chain has a table for each step, in order. A table holds each direction's frequencies, tone, mode and radio.

Less is proved of reading the files:
- If they load, there's one radio, repeater or range test for each row that isn't blank.
- Adding a row changes no earlier one. Its `battery` or `heard` is taken as it says, and its `needs tone` or `sends tone` counts as no tone only if it's blank. A range test goes in the direction of its `from` and `to`, and its line is noted.
- An impossible test gets one warning of that, with the line that was noted, and no other test does. The same goes for an FM test between two people on a repeater's frequency. The screens are handed every warning.

No proof says that a good file is accepted, that a mistake is reported at the right line, or that the program can't crash.

## What's only tested
- The proofs stop short of the screen. Putting the answers into words and drawing them is only tested, and so are the keys, the search and the terminal.
- The rest of reading the files is only tested. That includes splitting them into rows and adding each in turn, what the other cells mean, who owns each radio, which radio a test names, stray quotes and dates in the future.
- The order of lists and of ways to talk is only tested, as are the totals and the groups' numbers. So are that every way is shown, which of two equally good chains is used, and that a chain has the same relays in a list as on its page. That a lasting chain has the very relays and settings that `b` shows is only tested too.
- The explanations are only tested. They include the page of someone who's cut off, that their row blames the last such step, which stations it names, and what each warning names and its place among the others.
- Which rows the page of stations has, which stations each stands for, and that Enter puts a row back are only tested.

The tests read every screen on hundreds of random networks, and compare it with a plain model that starts from the files' cells. They also write those networks in untidy layouts and with mistakes, and check the cursor after every key of random searches.

To run the proofs and the tests, use `stet prove` and `stet test --scripts`. NOTES.md has the finer rules, and AGENTS.md is a map of the code.
