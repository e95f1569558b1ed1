# A Voice Across the Party

A word game on a 2D canvas. Four guests talk at once, and their letters arrive shuffled into one ribbon. Pull the words out, and the room quiets until you can hear your friend Wren. Wren's news takes ten rooms to tell, and an endless after-party follows. You can also hide a remark of your own in a party, and send a friend a link to it.

It's written in Stet, whose pages are experimental. It has been tried only in Chromium.

    stet run --watch    # serves the page, and needs Node 22.15 or later
    stet test           # needs Chromium, and --scripts adds the scripts in test/
    stet prove
    stet release        # writes the site to site/dist

## Playing

- Type a word that runs left to right along the ribbon, and press Enter or Space. Or tap its letters, and then Lift.
- The game chooses the letters for a word, even a tapped one. If it would choose other letters than those you picked, "Lift these letters" is offered too, and takes just yours. That's no slip, and the word is then like any other.
- To pick letters by keyboard, press Up in the field. Left, Right, Home and End move along the ribbon, Space or Enter picks a letter, and Down goes back to the field.
- The bubbles give each guest's topic and word lengths. Some letters show their speaker's color and mark, and more do as the room gets quieter.
- A word that nobody said can strand other letters, which turn red. Click that word, below the field, to put it back.
- A spoken word is whole only while it has all its own letters, even if others could stand in for those it has lost.
- A screen reader is told what each letter's tile shows: whose it is, if it shows that, and whether it's stranded or picked. A stranded letter keeps its speaker's mark, so it keeps their name too.
- Lean in, or click a guest's head or bubble, to be given a letter. Shift+Tab goes from the field to the bubbles.
- Each hint is a slip, and so is each misheard word that you put back. Up to one slip earns three stars, and up to six earn two.

On a screen of at least 320x568 or 844x390, the bubbles, the ribbon, the message and the field with its buttons are in sight together, and the field's prompt is whole. Only the misheard words may need a scroll. On a small screen, "Lift these letters" takes the place of the count of letters while it's offered. Whatever size the page has had, even none, it shows no error, and draws the room once there's space.

Every room of the evening is open from the start, and winning an after-party opens the next. The browser saves each one's moves and best stars, though its crash may lose the last minute of moves. Sound is off until you turn it on.

If the save can't be read, the message is "Your saved games couldn’t be read, so the evening starts afresh." That's so even if you arrive by a link, and it stays until your next move or change of room. The unread text is kept in the browser's storage, as `progress.unread`.

## Sending a remark

"Send a remark" hides your own words in a party, and gives you a link to it. Its form asks for a name (1 to 12 characters), a topic (1 to 15), the remark (up to 30) and one of the ten rooms, which sets the scenery and the difficulty.

- Spaces are trimmed from the ends of each, and a run of them becomes one, before counting. Any character that prints will do, and "José" is four.
- Spaces divide the remark into words. A word is **hidden** if it's built in, ignoring capitals and all the marks at its start and its end. Everything else is **given**, and so are those marks. The form shows which words will be hidden, without their marks, and at least one must be.
- A **mark** is any character that isn't a letter or a digit, such as an emoji, a quote, a bracket or "…". A letter of any alphabet is a letter, with or without accents. At a word's end, a skin tone is a mark too, and so is anything that the form accepts and that doesn't show, such as the U+FE0F that pasted emoji leave behind. A mark inside a word doesn't divide it, so "Mother's", "well-done" and "you<3" are given whole.
- If anything is wrong, the form says what, keeps the text and makes no link. Making a link changes no game.
- The link holds the whole party, with no server, and always opens the same one. The remark can't be read from it at a glance, but it isn't encrypted.

The link opens straight into the party, where every rule of a room holds.

- The sender takes Wren's place, in gold, under their own name and topic. Three other guests make small talk, and none has the sender's name.
- In any room, the opening message says who's being drowned out, and how to play.
- The hidden words are the sender's spoken words. What's given is in the bubble from the start, puts nothing on the ribbon, and is never a hint. A hidden word's marks are against its blanks, and a screen reader is told them in the same order. A long word may break across a bubble's lines.
- Until the party is won, nothing gives away a hidden word that play hasn't uncovered. Then the sender says the remark as it was written, and you're offered "Play it again", "Send one back" and "Back to the evening".
- Each party that you've opened is listed with the rooms, under "Sent to you", newest first, with its sender, topic and best stars, and its remark once it's been won. That's so even if several links are opened at the same moment, though their tabs may end up showing any of them.
- It's saved as a room is, and opening its link again resumes it. Different parties never share moves or stars, and no link takes any from a game. Once you've left it for another room, a reload stays in that room.
- A link that's cut short, has a character changed or couldn't have come from the form opens no party. The page says that it's damaged, and shows the room that you were in.

## The rules

These are **proved**, for every party and every move. A *spoken word* is one that a guest really said, and it's *whole* while all its letters are on the ribbon.

- **Dealing** (merge.stet, party.stet). Merging keeps all of each speaker's letters, once each and in order, and never runs forever. Each room of the evening has the remarks that were written for it. Wren is in every room and after-party, with the friend's remark.
- **What's hidden** (note.stet). What's given and what's hidden, read in order, are the remark as it was written. A word is hidden just when it's in the link's version of the word list, ignoring capitals and all the marks at its start and its end. An older link goes by its own rule for marks, and one from the first release ignores only a . , ! or ? at the end. A new link gets today's list and today's rule. The form is handed just the hidden words to show, in order.
- **Links** (link.stet). Whatever passes the form's check gets a link, which reads back as what was sent. No other link is opened, so each has a name of 1 to 12 characters, a topic of 1 to 15, and a remark of up to 30 with a hidden word. A link with one byte changed is never opened. That the form refuses nothing that it should accept, and that a link that's cut short isn't opened, are only tested.
- **A sent party** (party.stet). It's dealt from its link alone, in the link's room. The sender is there, with their topic. Their spoken words are the hidden words, and their letters on the ribbon are just those, in order. No other guest has a name that matches the sender's. All the rules below hold in it too.
- **The spoken words** (party.stet, word.stet). They're the words of the guests' remarks, each on its own speaker's letters and in the order that it was said. Every letter is in just one of them, and is from a to z, so no mark is ever on the ribbon or given as a hint.
- **Lifting** (fit.stet, ribbon.stet, game.stet). Until it's won, a game accepts a word just when it's built in, and appears in order among the letters that are left. A refusal changes nothing. Every lifted word is spelled, in order, by its letters, and no letter belongs to two. A word is credited to a guest just when it's that guest's word, on its own letters.
- **The choice of letters.** Unless the player insists, a whole spoken word takes its own letters, and strands none. Any other word takes the letters that break the fewest whole words. In a tie, it swallows the fewest, as "these" can swallow "the". If stranded letters could spell a word, no other whole word loses a letter to it.
- **Insisting** (draft.stet, game.stet). The player can insist just when they've picked letters that spell a built-in word, and the game would choose others. Until the game is won, that lifts just those letters, if they're all on the ribbon and spell the word in order. Otherwise it changes nothing. It's no slip. The word counts as "said with other letters" just when it isn't a guest's own, and a spoken word of that spelling was whole.
- **Lighting** (draft.stet). Typed text is lit just when it appears in order, and a built-in word is lit on the letters that it would take.
- **Putting back.** Until the game is won, any lifted word can be put back, which removes that word and no other.
- **Stranded letters.** A letter counts as stranded just when it's on the ribbon and another letter of its spoken word isn't.
- **Winning** (game.stet, winning.stet). A game is won just when every letter is in a lifted word, whichever words those are, and no move changes it after that. In a fresh game, any complete separation into built-in words can be entered in any order, insisting only where the game would choose other letters, and wins with three stars. The guests' words do so with no insisting. Whenever no letter is stranded, the spoken words that are left win in any order, with no further slip.
- **Hints.** A hint is a letter of the guest who was asked, from a whole word, and never one that was given before. Until the game is won, a guest who has such a letter gives one, and a word's letters come from its start. Lean in chooses a guest who has one, if any does.
- **Stars.** Only a hint, or putting back a word that nobody said with those letters, is a slip, and no move wipes one out. A win earns three stars with up to one slip, two with up to six, and otherwise one. A game that isn't won has none.
- **No crashes in a move** (game.stet). Lifting, insisting and taking a hint never crash a game, whatever move a save holds. That putting a word back doesn't is only tested.
- **Saving** (progress.stet). A move is kept just when it takes effect, and replaying a room's saved moves gives the game that was played. A save reads back as it was written. Only a game that's won can be started over, so no other loses a move. A room keeps the stars of its best win, even when it's started over.
- **Keeping games apart** (progress.stet). Neither playing nor starting over changes another room, and the list of rooms has every one that has moves or stars. A sent party is saved by the same rules, so no two share moves or stars. Opening one changes no game's moves or stars, and nothing that's done to that save takes it off the list. The list's order is only tested, and so is what happens when two tabs save at once.

The proofs have three limits:

- They cover the rules, and not the page that uses them: session.stet, the views, the picture and the browser's storage.
- Apart from "No crashes in a move", they say what happens if nothing crashes.
- They take the word list as it is, and trust the code that reads text. So these are only tested: tidying spaces, where one character ends, which characters print and which are marks (skin tones and unseen characters among them), that names match in any capitals, and reading a word from the field or the picked letters.

These are **checked** as values are made:

- When the page is built, that no built-in word has anything but small letters or is too short, that every remark is made of built-in words with single spaces, and that each room has four. The proof that the guests' words win rests on that.
- On every deal of an after-party or a sent party, that four remarks were drawn.
- When a save is read, that its current room and its stars are in range. If they aren't, the game starts afresh, and says so.

These are **only tested**:

- That dealing and the page don't panic, and that the evening's rooms and two after-parties still get the ribbons that saves depend on.
- That a link opens the same party in a later build. Tests pin three links and five sent parties from the first release, a link and its party for each later rule for marks, how the rule before today's divides a word with each character round it, the word list and the small talk.
- That every party that's opened stays within reach: it's listed, or its link is in the address bar. Tests draw runs of links, moves, reloads and full storage, and test/tabs.mjs opens three links at once in real tabs.
- The form, the reading of a link from the address, the message for a damaged one, and that the bubbles, the list and the messages show what's given and keep back what's hidden, with each mark against its blanks.
- That typing is quick. The page searches for the best letters only for a word or the start of one, since other text can fit in hundreds of thousands of ways. In the tests, a word that fits a sent ribbon in 78,315 ways has to be lifted in a limited number of steps. Timed by hand in Chromium, on remarks that were chosen to be slow, the worst key took about a tenth of a second.
- That among equally harmless accidents, the one whose letters are closest together is taken, and that hints start with the earliest word. These, the reason for each outcome and the tiles that are handed to the picture are compared with a plain model (model.tests).
- That each key, tap and button makes the right move, that the keyboard can do whatever a click does, that a save outlasts a reload, that one that can't be read gets its warning, and that tabs keep each other's moves.
- The word list, the messages, and which letters show their color.
- That a screen reader is told what the tiles show, and no more. Tests read the names that the browser gives it, and nobody has tried a real one.
- The layout. Tests measure it in Chromium on screens down to 320x568 and 844x390, with one set of fonts, and work out the picture for drawn parties and canvases.
- That no size of page stops the picture. Tests work out the scene for drawn canvases of any size, and test/sizes.mjs shrinks a real tab and a real frame to nothing.
- The picture. Tests read back the tiles' colors, a bubble's blanks, the turned heads and the golden ribbon. The shapes of the letters and the scenery were checked by eye.

The sound is only tested to run without an error. Nobody has listened to it.

## Where the brief was silent

- The built-in words are about 9,900 everyday words of three letters or more, written for this game. No list is complete, so a real word may be missing. Add it, with each of its forms, at the end of site/src/words/later.txt. A link records how long that list was, so a new word is hidden in new links and stays given in old ones.
- The words that greetings need are built in, in every room: the days of the week, the months, anniversary, bridesmaid, christmas, congrats, congratulations, diwali, easter, eid, graduation, halloween, hanukkah, pregnant, retirement, sweetheart and valentine.
- A link from before those were added keeps its party, and so it keeps the rule that it was made with, which looked past only a . , ! or ? at a word's end. Sending the same remark again makes a new link, and a different party.
- In the same way, a link from before skin tones and unseen characters were marks still shows a word that ends in one. A new link names today's rule only if that divides its remark differently, so any other remark gets the link that it did before.
- The "intended remainder" is the spoken words that are still whole.
- Winning with your own words still shows what everyone really said.
- A character is what a reader would call one, so a flag or a letter with its accents counts once. Any kind of space is a space. A character that doesn't print is refused, and so is one made of over 31 code points, since a few links of those could fill the browser's storage.
- A digit is 0 to 9 in any script, so "½" and "²" are marks. An emoji is a mark even if it's built from a digit or a letter, as 1️⃣ and ℹ️ are.
- A party's place under "Sent to you" goes by when it was first opened. "Back to the evening" goes to the room that you were last in.
- The sender has Wren's looks. A hidden word is in small letters until the win, and has a hyphen if it breaks across lines. A mark that doesn't show takes no room. A break never parts a blank from the mark that's next to it, though a long run of marks may itself break. If the name, the topic and the remark are all very wide, such as all emoji, a small screen may hide the guests' chins and shorten the name in the header.
- Once a link's party is saved, the link is taken out of the address bar. While you're in a party that can't be saved, as when storage is full, its link is there, even if you came by the list or it's a later move that wasn't saved. It goes once a save works, or you leave.
- The warning about a save that can't be read outlasts a reload, and shows in every tab. With a damaged link, it adds "That link is damaged, too." Sent parties stay on the list, without their moves or stars, unless only an older build has shown them. A tab that's already open and still has the game gives no warning, and saves that game again at its next move.
- All the tabs of a browser show the same game. If a tab has missed another's moves, its next move is played on the newest save, in the room that it shows. If that move puts a word back, the tab only catches up, since the word may have gone. So does Play it again, if a new game has been begun there, and so does insisting on a letter that has gone.

## The code

It's all in site/src.

| Files | What they have |
|-|-|
| merge, fit, word, ribbon, game, draft, progress | The rules, with no vars or views |
| note, link | What a sender may write, what it hides, and its link |
| winning | The proofs that a party can be won, which the page doesn't call |
| dictionary, script, party, wording | The words, the remarks, the dealing of a party and the messages |
| scene/ | Where things are on the canvas, and how they move |
| paint/ | The drawing |
| session, inbox, sound | The page's state, the links that it has opened, and its sound |
| app, stage, letters, controls, result, rooms, send, help | The views |

A party is dealt from its number, and a save is a list of moves to replay. So if you change the remarks, the shuffle or the choice of letters, a game in progress loses the words that no longer fit, though its best stars are kept. A sent party is dealt from its link, which people keep, so the small talk, the guests and the shuffle mustn't change for the links that exist. Tests in party.tests notice a change to the ribbons. A build from before "Lift these letters" can't read a save in which it was used. One from before "Send a remark" can read a new save, but drops its sent parties when it next saves. One from before the greetings calls a newer link damaged, and skips a saved move that lifted one of those words. It may then lose other words than the one that it skips, since an older build needn't replay a newer game rightly. One from before skin tones were marks calls a link that needs that rule damaged, and leaves its party off the list.

The page uses Stet's look, icons, dialogs, tooltips, list keys and storage. It leaves out toasts, since each move's message belongs beside the field, as "Copied." does beside the link; shortcuts, since every letter is for spelling; menus, since the list of rooms also tells the story, and needs a dialog's space; and extra/undo, since words go back in any order, and undoing mustn't erase a slip.
