# A Voice Across the Party

This is a word game for a web browser. Four guests talk at once, and their letters arrive shuffled into one ribbon. You pull the words out, and the room quiets until you can hear your friend Wren. Wren's news takes ten rooms to tell, and an endless after-party follows. You can also hide a remark of your own in a party, and send a friend a link to it.

## Running it

The game is written in Stet, whose pages are experimental, and it has been tried only in Chromium. You need Stet, and Node 22.15 or later. Run this in the project's folder:

    stet run --watch

1. Open http://127.0.0.1:8080. A first visit begins in The Hall, whose ribbon reads `winiccoleglapedyodyournigfeeuhacamhttet`.
2. Type `glad` and press Enter. Its letters leave the ribbon, and the page says "Wren said “glad”. The room gets a little quieter."
3. Type `you came nice hat cold night wipe your feet` and press Enter. Each space lifts the word before it.
4. You've won, with three stars. The page says "The room falls quiet. Wren turns around: “Glad you came.”"

These commands check the game and release it:

    stet prove             # proves the claims
    stet test --scripts    # runs the tests and the scripts in test/, and needs Chromium
    stet release           # writes the site to site/dist

## What is proved, and what is only tested

The game's rules follow, by subject, and each is under one of these headings:

- **Proved** rules hold for every party and every move. The proofs cover dealing, lifting, winning, hints, stars, what a link hides and what a save holds. They say what happens if nothing crashes, unless a rule says more. They take the word list as it is, and trust the code that reads Unicode text.
- **Checked** rules are tested by the program itself, each time that it makes such a value.
- **Only tested** rules have been tried on examples. That goes for the whole page that uses the proved rules, which is its controls, messages, picture, storage and tabs, and for the fact that dealing and the page don't crash.
- **Limits** are things that the game is known not to do.

A *party* is one puzzle. A *spoken word* is one that a guest really said. It's *whole* only while all its own letters are on the ribbon, even if others could stand in for those it has lost. The whole words are the "intended remainder" of SPEC.md.

## The evening

Every room of the evening is open from the start, and winning an after-party opens the next. Each guest's bubble gives their topic and the lengths of their words. Some letters show their speaker's color and shape, and more do as the room gets quieter. These things are only tested.

**Proved**

- Merging keeps all of each speaker's letters, once each and in order, and never runs forever.
- Each room has the remarks that were written for it. Wren is in every room and after-party, with the friend's remark.
- The spoken words are the words of the guests' remarks, each on its own speaker's letters and in the order that it was said. Every letter is in just one of them, and is from a to z.

**Checked**

- When the page is built, every built-in word must have three or more small letters and nothing else. Every remark must be built-in words with single spaces, and each room must have four remarks. The proof that the guests' words win rests on this.
- Each deal of an after-party or a sent party must draw a remark for every guest.

## Lifting a word

**Proved**

- Until it's won, a game accepts a word just when it's built in, and appears in order among the letters that are left. A refusal changes nothing.
- Every lifted word is spelled, in order, by its letters, and no letter belongs to two. A word is credited to a guest just when it's that guest's word, on its own letters.
- The game chooses a word's letters. A whole spoken word takes its own, and strands none. Any other word takes the letters that break the fewest whole words. In a tie it swallows the fewest, as "these" can swallow "the". If stranded letters could spell a word, no other whole word loses a letter to it.
- Typed text is lit just when it appears in order, and a built-in word is lit on the letters that it would take.
- You can insist on your own letters just when you've picked some that spell a built-in word, and the game would choose others. Until the game is won, that lifts just those letters, if they're all on the ribbon and spell the word in order. Otherwise it changes nothing. The word counts as "said with other letters" just when it isn't a guest's own, and a spoken word of that spelling was whole.
- A letter is stranded just when it's on the ribbon and another letter of its spoken word isn't.
- Until the game is won, any lifted word can be put back, which removes that word and no other.
- Lifting, insisting and taking a hint never crash a game, whatever move a save holds.

**Only tested**

- To lift a word, type it and press Enter or Space, or tap its letters and then Lift. The game chooses the letters even for a tapped word. To insist, press "Lift these letters", and the word is then like any other.
- The keyboard can do whatever a click does. Up goes from the field to the ribbon, where Left, Right, Home and End move, Space or Enter picks a letter, and Down goes back. Shift+Tab goes from the field to the bubbles.
- Stranded letters turn red. Click a word that nobody said, below the field, to put it back. Putting back doesn't crash.
- Among equally harmless accidents, the one whose letters are closest together is taken. This, the reason for each outcome and the tiles that are drawn are compared with a plain model, in model.tests.
- The built-in words are about 9,900 everyday words, written for this game, so a real word may be missing. Every room has the words that greetings need: the days of the week, the months, anniversary, bridesmaid, christmas, congrats, congratulations, diwali, easter, eid, graduation, halloween, hanukkah, pregnant, retirement, sweetheart and valentine.
- Typing is quick, since the page searches for the best letters only for a word or the start of one. A test lifts a word that fits in 78,315 ways in a limited number of steps. Timed by hand on remarks that were chosen to be slow, the worst key took about a tenth of a second.

## Hints, winning and stars

**Proved**

- A hint is a letter of the guest who was asked, from a whole word, and never one that was given before. Until the game is won, a guest who has such a letter gives one, and a word's letters come from its start. Lean in chooses a guest who has one, if any does.
- A game is won just when every letter is in a lifted word, whichever words those are, and no move changes it after that.
- In a fresh game, any complete separation into built-in words can be entered in any order, insisting only where the game would choose other letters, and wins with three stars. The guests' words do so with no insisting. Whenever no letter is stranded, the spoken words that are left win in any order, with no further slip.
- Each hint is a *slip*, and so is putting back a word that nobody said with those letters. Nothing else is, not even insisting, and no move wipes one out.
- A win earns three stars with up to one slip, two with up to six, and otherwise one. A game that isn't won has none.

**Only tested**

- For a hint, press Lean in, or click a guest's head or bubble. Hints start with the earliest word.
- Winning with your own words still shows what everyone really said.

## Sending a remark

"Send a remark" hides your own words in a party, and gives you a link to it. Its form asks for a name, a topic, the remark and one of the ten rooms, which sets the scenery and the difficulty.

**Proved**

- A name has 1 to 12 characters, a topic has 1 to 15, and a remark has up to 30, with at least one hidden word.
- Spaces divide the remark into words. A word is *hidden* just when it's built in, ignoring capitals and all the marks at its start and its end. Everything else is *given*, and so are those marks. What's given and what's hidden, read in order, are the remark as it was written.
- The form is handed just the hidden words to show, in order and without their marks.

**Only tested**

- Any kind of space is a space. Spaces are trimmed from the ends of each field, and a run of them becomes one, before counting.
- A character is what a reader would call one, so "José" has four and a flag is one. Any character that prints will do, unless it's made of over 31 code points, since a few links of those could fill the browser's storage.
- The form refuses nothing else. If anything is wrong, it says what, keeps the text and makes no link. Making a link changes no game.

### Marks

It's proved that no mark is ever on the ribbon or given as a hint. The rest of this section is only tested.

- A *mark* is any character that isn't a letter or a digit, such as an emoji, a quote, a bracket or "…". A letter of any alphabet is a letter, with or without accents. A digit is 0 to 9 in any script, so "½" and "²" are marks. An emoji is a mark even if it's built from a digit or a letter, as 1️⃣ and ℹ️ are.
- At a word's end, a skin tone is a mark too. So is anything that the form accepts and that doesn't show, such as the U+FE0F that pasted emoji leave behind.
- A mark inside a word doesn't divide it, so "Mother's", "well-done" and "you<3" are given whole.
- In a bubble, a hidden word's marks are against its blanks, and a screen reader is told them in the same order. A mark that doesn't show takes no room. A line break never parts a blank from the mark that's next to it, though a long run of marks may itself break.

### Links, old and new

A link holds the whole party, with no server. Its remark can't be read at a glance, but it isn't encrypted.

**Proved**

- Whatever passes the form's check gets a link, which reads back as what was sent. No other link is opened, and nor is one with a byte changed.
- A link goes by the word list and the rule for marks that it was made with, and a new link gets today's.

There have been three kinds of link:

| Made | Words that it can hide | What it ignores round a word |
|-|-|-|
| By the first release | Those from before the greetings | Only a . , ! or ? at the end |
| Before skin tones were marks | The list as it then was | Marks, but not a skin tone or an unseen character that clings to the word |
| Today | Today's list | All marks |

**Only tested**

- A link opens the same party in every later build. Tests pin a link and its party for each kind, with the word list and the small talk that they rely on.
- Sending an old remark again may make a new link, and so a different party. But a new link names today's rule only if that divides its remark differently, so any other remark gets the link that it did before skin tones were marks.
- A link that's cut short, has a character changed or couldn't have come from the form opens no party. The page says that it's damaged, and shows the room that you were in.

### A sent party

**Proved**

- It's dealt from its link alone, in the link's room, and all the proved rules of play hold in it.
- The sender takes Wren's place, in gold and with Wren's looks, under their own name and topic. Their spoken words are the hidden words, and their letters on the ribbon are just those, in order. So what's given is never a hint.
- No other guest has a name that matches the sender's. That names match in any capitals is only tested.

**Only tested**

- The link opens straight into the party, where three other guests make small talk. In any room, the opening message says who's being drowned out, and how to play.
- What's given is in the sender's bubble from the start. Until the party is won, nothing gives away a hidden word that play hasn't uncovered, and an uncovered one is in small letters. A long word may break across lines, with a hyphen if it's hidden.
- After a win, the sender says the remark as it was written. You're offered "Play it again", "Send one back" and "Back to the evening", which goes to the room that you were last in.
- Each party that you've opened is listed with the rooms, under "Sent to you", with its sender, topic and best stars, and its remark once it's been won. The newest is first, going by when each was first opened.

## Saves

The browser saves each party's moves and best stars, whether it's a room or was sent.

**Proved**

- A move is kept just when it takes effect, and replaying the saved moves gives the game that was played. A save reads back as it was written.
- Only a game that's won can be started over, so no other loses a move. A party keeps the stars of its best win, even when it's started over.
- Neither playing nor starting over changes another party, so no two share moves or stars. Opening a link changes no game's moves or stars.
- The list of rooms has every one that has moves or stars, and nothing that's done to a save takes a sent party off its list.

**Checked**

- A save can be read only if its current room and its stars are in range.

**Only tested**

- A save outlasts a reload, and opening a link again resumes its party. The ten rooms and two after-parties still get the ribbons that saves depend on.
- Once a link's party is saved, the link is taken out of the address bar. So if you leave for another room, a reload stays there.
- While you're in a sent party that can't be saved, as when storage is full, its link is in the address bar. That's so even if you came by the list, or it's a later move that wasn't saved. The link goes once a save works, or you leave.
- If the save can't be read, the message is "Your saved games couldn’t be read, so the evening starts afresh." It shows in every tab, even if you arrive by a link, and outlasts a reload. It stays until your next move or change of room. With a damaged link, it adds "That link is damaged, too."
- The unread text is kept in the browser's storage, as `progress.unread`. Sent parties stay on the list, without their moves or stars, unless only an older build has shown them.
- A tab that's already open and still has the game gives no such warning, and saves that game again at its next move.

**Limits**

- A crash of the browser may lose the last minute of moves.
- On a small screen, the notice that nothing could be saved covers the field until it's dismissed.

## Several tabs

**Only tested**

- All the tabs of a browser show the same game, and keep each other's moves.
- If a tab has missed another's moves, its next move is played on the newest save, in the room that it shows. If that move puts a word back, the tab only catches up, since the word may have gone. So does "Play it again", if a new game has been begun there, and so does insisting on a letter that has gone.
- Links that are opened at the same moment are all listed, though their tabs may end up showing any of them. test/tabs.mjs tries that in real tabs.

**Limits**

- A move can be lost if another tab saves within the same few milliseconds.

## The screen and the sound

**Only tested**

- On a screen of at least 320x568 or 844x390, the bubbles, the ribbon, the message and the field with its buttons are in sight together, and the field's prompt is whole. Only the misheard words may need a scroll. Tests measure this with one set of fonts.
- On a small screen, "Lift these letters" takes the place of the count of letters while it's offered.
- Whatever size the page has had, even none, it shows no error, and draws the room once there's space.
- Tests read back the tiles' colors, a bubble's blanks, the turned heads and the golden ribbon. The shapes of the letters and the scenery were checked by eye.
- A screen reader is told what each letter's tile shows, and no more: whose it is, if it shows that, and whether it's stranded or picked. A stranded letter keeps its speaker's shape, so it keeps their name too. Nobody has tried a real screen reader.
- Sound is off until you turn it on. It runs without an error, but nobody has listened to it.

**Limits**

- If a sender's name, topic and remark are all very wide, such as all emoji, a small screen may hide the guests' chins and shorten the name in the header.

## The code

It's all in site/src. A file of tests is named for the module or the subject that it's about, and helpers.tests has what they share.

| Files | What they have |
|-|-|
| merge, fit, word, ribbon, game, draft, progress | The rules of play, with no vars or views |
| party, spoken, guest, dealing | A party, its ribbon and its guests, and how it's dealt |
| note, printing, piece | What a sender may write, and how a word is cut from its marks |
| link, version | A link's code, and what each kind of link hides |
| winning | The proofs that a party can be won, which the page doesn't call |
| dictionary, script, wording | The words, the remarks and the messages |
| session, save, inbox, address, sound | The page's state, its save and the warning that one was lost, the links that it has opened, the address bar and the sound |
| app, stage, letters, controls, result, rooms, send, help | The views |
| scene/, paint/ | Where things are on the canvas and how they move, and the drawing |

The spec functions, `all_fits`, model.tests and the claims' account of which rule a link goes by look like copies of the code. They check it, so keep them independent of it.

The page uses Stet's look, icons, dialogs, tooltips, list keys and storage. It leaves out toasts, since each move's message belongs beside the field, as "Copied." does beside the link. It leaves out shortcuts, since every letter is for spelling, and menus, since the list of rooms also tells the story and needs a dialog's space. It leaves out extra/undo, since words go back in any order, and undoing mustn't erase a slip.

### Changing the words or the parties

To add a word, put each of its forms at the end of words/later.txt. A link records how long that list was, so the word is hidden in new links and stays given in old ones. To add a rule for marks, start at version.stet.

A room is dealt from its number, and a save is a list of moves to replay. So if you change the remarks, the shuffle or the choice of letters, a game in progress loses the words that no longer fit, though its best stars are kept. People keep links, so the small talk, the guests and the shuffle mustn't change for the links that exist. Tests in dealing.tests notice a change to the ribbons.

### Going back to an older build

- A build from before "Lift these letters" can't read a save in which that was used.
- One from before "Send a remark" can read a new save, but drops its sent parties when it next saves.
- One from before the greetings calls a newer link damaged, and skips a saved move that lifted one of those words. It may then lose other words too, since an older build needn't replay a newer game rightly.
- One from before skin tones were marks calls a link that needs that rule damaged, and leaves its party off the list.
