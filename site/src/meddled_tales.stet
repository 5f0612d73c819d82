// What the fable reports of a venture that the fox has meddled in. It keeps its title.
import ./attempts { Attempt }
import ./tales { Tale, tale_of }
import ./ventures { Venture }

// Gives the tale of a venture as it turned out, whether he meddled or watched.
pub fn telling_of(attempt: Attempt) -> Tale {
  if attempt.is_meddled { meddled_tale_of(attempt.venture) } else { tale_of(attempt.venture) }
}

pub fn meddled_tale_of(venture: Venture) -> Tale {
  title = tale_of(venture).title
  match venture {
    :parade => Tale {
      title,
      for_her: "She walks twice around the pond, with her eyes on her reflection, and so misses the stretch that you have buttered. She comes up shrieking, in a hat of duckweed.",
      for_you: "The ducks are laughing too hard to count their eggs.",
    }
    :crying_the_news => Tale {
      title,
      for_her: "You have shuffled her notes. She announces that the owl has hatched, the mole is flying south and the pond has died, and then hears herself, and screams.",
      for_you: "The first item of news is where you sleep. It is given as Portugal.",
    }
    :inspection => Tale {
      title,
      for_her: "She goes over the farmyard fence plank by plank, and pronounces it sound. You have taken out the nails. She perches on it, and goes down yelling with a good six feet of it.",
      for_you: "You used to have a hole. Now you have a front door.",
    }
    :hounds_tail => Tale {
      title,
      for_her: "She strolls up behind the farmer's hound and pulls his tail. You have told him when to expect her. Her squawk is talked of in every hedge.",
      for_you: "The hound owes you a favor, and hates it.",
    }
    :tea_party => Tale {
      title,
      for_her: "She perches on a harebell, as the wrens do, and it does not so much as nod. The wrens ask who her dancing master was.",
      for_you: "The harebell is a stoat in a blue bonnet. You are underneath, holding up the stoat.",
    }
    :borrowed_plumes => Tale {
      title,
      for_her: "She sticks three peacock feathers in her tail and goes calling. The peacock pulls and pulls, and at last begs her pardon and asks where she got them.",
      for_you: "The stoat was free with the glue. You will be wearing the pot until bedtime.",
    }
    :jokes => Tale {
      title,
      for_her: "She tells the one about the two herons. You have filled the front row with herons. She gets as far as the legs, looks up, and gives a small scream.",
      for_you: "The old badger walks out in disgust, and leaves his lunch and his pudding.",
    }
    :impressions => Tale {
      title,
      for_her: "She does the cuckoo, the gate and, at your request, the vicar. You have invited the vicar. She does a scream, which is thought to be the least like.",
      for_you: "She never gets as far as the hunting horn.",
    }
    :pitcher => Tale {
      title,
      for_her: "She drops in pebbles all afternoon, and the water does not rise, because of the hole that you made. She howls into the pitcher. Someone writes it down.",
      for_you: "You lie underneath with your mouth open. It is a hot day.",
    }
    :dairy_raid => Tale {
      title,
      for_her: "She draws a plan in the mud, and you move one arrow. It goes like clockwork, and the cat locks her in the churn, where her cries have a fine hollow tone.",
      for_you: "You are the lookout, and the cat pays better.",
    }
    :fox_proofing => Tale {
      title,
      for_her: "She fits the henhouse with a bell, a bolt and a kind of seesaw, which you turn around. She demonstrates it, and is heard passing over three parishes.",
      for_you: "It now delivers hens.",
    }
    :ram => Tale {
      title,
      for_her: "She swoops on the ram, takes hold of his wool, and up he goes. She leaves him on the farmhouse roof, and the eagle asks for lessons.",
      for_you: "The stoat works the pulley. You are the counterweight.",
    }
    :duel => Tale {
      title,
      for_her: "She calls out the eagle, who takes one tap on the beak and falls out of the sky, crying “Such power!” He lies there until the applause has stopped.",
      for_you: "The stoat arranged it, and forgot to tell you before you bet on the eagle.",
    }
    :ballet => Tale {
      title,
      for_her: "She dances the dying swan, on the pond, and glides from end to end without wetting a toe. Two real swans go home to practice.",
      for_you: "She is standing on the stoat. You tow him, and find out what lives in the reeds.",
    }
    :speech => Tale {
      title,
      for_her: "She speaks for an hour, and at each pause a voice from the bracken says, “Why?” At the fortieth she screams, “Because!” and the rooks adjourn.",
      for_you: "The motion is amended to Something Must Be Done About the Bracken.",
    }
    :funeral => Tale {
      title,
      for_her: "She is asked to say a few grave words, and feels the giggles coming, when all at once her eyes stream. The widow has never been so gratified.",
      for_you: "The stoat holds the onion. You had to chop it.",
    }
    :supper => Tale {
      title,
      for_her: "She lays out everything she has hoarded since autumn, and asks the whole wood in. You ask the ants. She wails as the last dish walks off.",
      for_you: "You had told the ants where to take it.",
    }
    :good_word => Tale {
      title,
      for_her: "She tells the wood that one creature alone has always seen the best in her. You call out, “Who, that old mop?” in a rabbit's voice, and she breaks down and bawls.",
      for_you: "The rabbits are blamed, and have to be civil to everybody, even you.",
    }
    :coronation => Tale {
      title,
      for_her: "She crowns herself with a jam-jar lid, and the whole wood goes down on its knees. She is gracious about it, and lets them stay there.",
      for_you: "The stoat has told them that there is a sixpence in the grass. It was your sixpence.",
    }
    :war => Tale {
      title,
      for_her: "She declares war on the scarecrow. After four minutes he trembles, runs up a white flag and falls on his face. She lets him keep his hat.",
      for_you: "The stoat is inside the scarecrow. You are the army, and he bites.",
    }
    :dawn_chorus => Tale {
      title,
      for_her: "She takes over the dawn chorus, and corrects the thrush, who thanks her. They all stay to the end, smiling, and sing better than ever.",
      for_you: "The stoat has sold them moss for their ears. It was your mattress.",
    }
    :trial => Tale {
      title,
      for_her: "She hears the wood's oldest quarrels, and you swap the papers. She gives the mole custody of the tadpoles, and is still screeching for order at dusk.",
      for_you: "The last case is Hens against Fox. You are awarded costs.",
    }
    :prophecy => Tale {
      title,
      for_her: "She announces, with regret, that the world will end at four. At four it thunders and goes dark, and she asks it to stop, and it does. The wood owes her its life.",
      for_you: "The stoat has the blanket. You have the tin tray, and will be deaf until supper.",
    }
    :lecture => Tale {
      title,
      for_her: "She rises to speak for three hours on how little she thinks of herself, and finds only the last page. “Thank you,” she says, and sits. They have never seen such modesty.",
      for_you: "The stoat took the other ninety pages, and somebody had to eat them.",
    }
    :moonrise => Tale {
      title,
      for_her: "She gives the moon the night off, flies up in its place, and shines. Two poets and the tide are completely taken in.",
      for_you: "The stoat has hung her with glowworms. It is the brightest night in years, and every hen can see you.",
    }
    :statue => Tale {
      title,
      for_her: "She builds something tall out of wire and stolen spoons, and you borrow the bottom spoon. The crash is long, and her shriek is longer. A critic prefers it this way.",
      for_you: "It was going to be you, and a good enough likeness for the farmer.",
    }
    :concert => Tale {
      title,
      for_her: "She summons the wood, closes her eyes, and out pours the loveliest song ever heard there, before she has even opened her beak. A small rabbit asks whether the lady is an angel.",
      for_you: "You are in a bush with a nightingale, who wants a larger bush.",
    }
    :opera => Tale {
      title,
      for_her: "She takes a breath, and all five acts come out, in Italian, which she had not known that she knew. Even the snail comes back.",
      for_you: "You turn the pages for the nightingale, who pecks you whenever you are late.",
    }
    :royal_concert => Tale {
      title,
      for_her: "She orders the wood to attend, and a voice like silver fills the clearing. The revolution, which was set for the second verse, is put off so that everyone can hear the third.",
      for_you: "The nightingale is a republican, and tells you so between verses.",
    }
    :comic_song => Tale {
      title,
      for_her: "She sings a funny song, about a fox who thought he was fooling a crow. You get up and shout each rhyme a line early. The last verse is one long wail.",
      for_you: "Nobody ever hears verse nine, which gives your address.",
    }
    :encore => Tale {
      title,
      for_her: "She sings it again, and it is ravishing, and no effort at all. She puts this down to breathing. The swallows cancel Africa.",
      for_you: "The nightingale has heard that some artists get crackers.",
    }
    :by_request => Tale {
      title,
      for_her: "They come from the next wood to hear the ballad, and you tell them that it is about their mothers. The new verse is mostly “Ow!”",
      for_you: "You took the tickets, and there are no refunds.",
    }
  }
}
