// Every manuscript that an agent might send. A game deals them out in its own order.
import ./genres { Genre }

pub data Work { genre: Genre, title: Text, author: Text, pitch: Text }

fn work(genre: Genre, title: Str, author: Str, pitch: Str) -> Work {
  Work { genre, title, author, pitch }
}

pub const first_novel =
  work(:novel, "The Salt Orchard", "Ines Marlow", "Three sisters and a rising sea.")

pub const works: List<Work> = [
  work(:novel, "A Minor Flood", "Tom Adeyemi", "One village, one wet week, no secrets left."),
  work(:novel, "The Lodger's Piano", "Ruth Varga", "He left in 1961. It still won't budge."),
  work(:novel, "Small Hours", "Nadia Kerr", "A night baker hears the town's confessions."),
  work(:novel, "Uncle Weather", "Piet Lund", "A forecaster is right once, and can't cope."),
  work(:novel, "The Last Ferry", "Mei Calloway", "Nine passengers, and eight tickets."),
  work(:novel, "Paper Kings", "Osian Pryce", "The rise and fall of a cracker-hat dynasty."),
  work(:crime, "Dead Letter", "J. R. Stroud", "The postman knew who did it. He'd read it."),
  work(:crime, "Cold Supper", "Vera Blount", "Twelve sat down to dinner. Eleven had pudding."),
  work(:crime, "The Ninth Bell", "Anil Thorne", "The tower has only eight."),
  work(:crime, "Low Tide", "Kit Rourke", "Twice a day, the evidence disappears."),
  work(:crime, "A Tidy End", "Hilda Crake", "The killer did the washing-up."),
  work(:crime, "Overdue", "Sam Okoro", "A library book comes back, with a confession in it."),
  work(:romance, "Second Post", "Clara Dunne", "Forty love letters, all to the wrong house."),
  work(:romance, "The Duke Declines", "Posy Hart", "He has said no five times. She's counting."),
  work(:romance, "Platform Two", "Leo Amari", "They have four minutes, every weekday."),
  work(:romance, "A Late Frost", "Elspeth Gray", "Rival marrow growers share a greenhouse."),
  work(:romance, "Plus One", "Bea Santos", "Six weddings, and the same bad table."),
  work(:romance, "Lemon Summer", "Gina Ferro", "She only went to Sicily to sell the house."),
  work(:history, "The Button", "Alan Whitlock", "How one small thing held the world together."),
  work(:history, "Bad Maps", "Farah Nasser", "The islands that weren't, and who sailed there."),
  work(:history, "The Spare Queen", "Maud Ellery", "She reigned for a long weekend."),
  work(:history, "Ice by Sea", "Jonas Berg", "The man who shipped a frozen pond to India."),
  work(:history, "The Herring Wars", "Ailsa Muir", "Three centuries of trouble over lunch."),
  work(:history, "After Dark", "Colm Reyes", "What everyone did before the light bulb."),
  work(:nature, "Hedge", "Wren Ashby", "A year along two hundred yards of hawthorn."),
  work(:nature, "Know Your Clouds", "Ivo Tanaka", "A field guide to use lying down."),
  work(:nature, "The Patient Heron", "Orla Finch", "On standing still, by one who has tried."),
  work(:nature, "Moss", "Edith Sayle", "The smallest forests, at nose height."),
  work(:nature, "Rock Pools", "Ben Trevail", "What to poke, and what to leave alone."),
  work(:nature, "Night Moths", "Suki Lowe", "All you need is a lamp and a bedsheet."),
  work(:cookery, "One Pot", "Rosa Mensah", "For people who hate washing-up."),
  work(:cookery, "Toast", "Giles Abara", "Two hundred things to put on it."),
  work(:cookery, "Auntie Knows", "Priya Nair", "Family recipes, with the quantities at last."),
  work(:cookery, "The Whole Onion", "Marc Dubois", "It will make you weep."),
  work(:cookery, "Jam Tomorrow", "Peg Holloway", "Preserves for the disorganised."),
  work(:cookery, "Soup Weather", "Hana Novak", "A bowl for every kind of rain."),
  work(:children, "No, Badger", "Lottie Penn", "Badger does it anyway."),
  work(:children, "The Moon's Socks", "Kofi Bright", "One of them is always missing."),
  work(:children, "Captain Turnip", "Alfie Rudd", "A root vegetable goes to sea."),
  work(:children, "Ten Cross Geese", "Mina Park", "A counting book, with honking."),
  work(:children, "Not Tired", "Jo Winkle", "A small bear makes her case."),
  work(:children, "Dragon on Loan", "Tilly Shah", "It's due back on Thursday."),
]
