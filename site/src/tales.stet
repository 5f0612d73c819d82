// What the fable reports of each venture: its title, what it does to her, and what it does to you.
import ./ventures { Venture }

pub data Tale { title: Str, for_her: Str, for_you: Str }

pub const discovery = Tale {
  title: "The Bird in the Bush",
  for_her: "She is wondering where her lovely voice has gone, when she hears it in a bush, asking about its wages. She parts the leaves. She looks at the nightingale, and then for much longer at you.",
  for_you: "You explain that it is a very small crow. She still believes that she can sing, and means to show you daily.",
}

pub fn tale_of(venture: Venture) -> Tale {
  match venture {
    :parade => Tale {
      title: "The Promenade",
      for_her: "She walks twice around the pond, slowly, into the light. The sun finds green and violet in her black, and the ducks turn to look.",
      for_you: "While the ducks are looking at her, you look at their eggs.",
    }
    :crying_the_news => Tale {
      title: "The Daily News",
      for_her: "She appoints herself town crier. For the first time the whole wood knows what is going on, and thanks her for it.",
      for_you: "The first item of news is where you sleep.",
    }
    :inspection => Tale {
      title: "The Inspection",
      for_her: "She goes over the farmyard fence plank by plank, and finds a hole. The hens give her three cheers.",
      for_you: "It was your hole. It took you all of April.",
    }
    :hounds_tail => Tale {
      title: "The Hound's Tail",
      for_her: "She strolls up behind the farmer's hound and pulls his tail. It is talked of in every hedge.",
      for_you: "The hound cannot chase a bird, so he chases you.",
    }
    :tea_party => Tale {
      title: "Tea with the Wrens",
      for_her: "She perches on a harebell, as the wrens do. The harebell goes to the ground, and so does the tea.",
      for_you: "You watch from the bracken, and for once nobody blames you.",
    }
    :borrowed_plumes => Tale {
      title: "The Borrowed Plumes",
      for_her: "She sticks three peacock feathers in her tail and goes calling. The peacock takes them back, along with two of her own.",
      for_you: "You sweep up afterward, and your bed has never been softer.",
    }
    :jokes => Tale {
      title: "The Comic Turn",
      for_her: "She tells the one about the two herons. An old badger laughs until he has to be led home.",
      for_you: "He leaves his lunch behind.",
    }
    :impressions => Tale {
      title: "The Impressions",
      for_her: "She does the cuckoo, the gate and the vicar. The wood weeps with laughter and begs for more.",
      for_you: "She does the hunting horn. You are two miles off before you think.",
    }
    :pitcher => Tale {
      title: "The Pitcher",
      for_her: "She finds a pitcher with an inch of water in it, and drops in pebbles until she can drink. Someone writes it down.",
      for_you: "She leaves you half. It is a hot day, and you are oddly touched.",
    }
    :dairy_raid => Tale {
      title: "The Dairy Raid",
      for_her: "She draws a plan in the mud, lifts two latches and locks the cat in the churn. It goes like clockwork.",
      for_you: "You are the lookout, and are paid in cream.",
    }
    :fox_proofing => Tale {
      title: "The Improved Henhouse",
      for_her: "She fits the henhouse with a bell, a bolt and a kind of seesaw. The hens name an egg after her.",
      for_you: "You find out what the seesaw is for.",
    }
    :ram => Tale {
      title: "The Abduction of the Ram",
      for_her: "She swoops on the ram to carry him off, and gets her feet caught in his wool. He does not notice until evening.",
      for_you: "The shepherd is laughing too hard to think about foxes, or you to think about lambs.",
    }
    :duel => Tale {
      title: "The Duel",
      for_her: "She calls out the eagle. He is very decent about it, and puts her back more or less where he found her.",
      for_you: "You had a small bet on the eagle.",
    }
    :ballet => Tale {
      title: "Swan Lake",
      for_her: "She dances the dying swan, on the pond. It turns out that swans float.",
      for_you: "The splash lands a fat perch at your feet.",
    }
    :speech => Tale {
      title: "The Address to the Rooks",
      for_her: "She speaks for an hour without a note, and the parliament of rooks rises to its feet.",
      for_you: "The motion, which is carried, is Something Must Be Done About the Fox.",
    }
    :funeral => Tale {
      title: "The Beetle's Funeral",
      for_her: "She is asked to say a few grave words, and gets the giggles. The widow will not look at her.",
      for_you: "You are made a pallbearer, at the pace of the other five, who are snails.",
    }
    :supper => Tale {
      title: "The Open Table",
      for_her: "She lays out everything she has hoarded since autumn, and asks the whole wood in. She has never had so many friends.",
      for_you: "There is a place for you, with your name spelled right.",
    }
    :good_word => Tale {
      title: "A Word for the Fox",
      for_her: "She tells the wood that one creature alone has always seen the best in her. There is not a dry eye.",
      for_you: "The rabbits nod to you in the lane. You hardly know where to look.",
    }
    :coronation => Tale {
      title: "The Coronation",
      for_her: "She crowns herself with a jam-jar lid, and waits for the wood to kneel. The wood goes on with its afternoon.",
      for_you: "As her only subject, you pay all the taxes.",
    }
    :war => Tale {
      title: "The Scarecrow War",
      for_her: "She declares war on the scarecrow. After four hours he has not given an inch, and she sues for peace.",
      for_you: "You are the army.",
    }
    :dawn_chorus => Tale {
      title: "The Rehearsal",
      for_her: "She takes over the dawn chorus, and corrects the thrush. One by one the singers remember other appointments.",
      for_you: "She rehearses what is left of it on your roof.",
    }
    :trial => Tale {
      title: "The Court of the Stump",
      for_her: "She hears the wood's oldest quarrels, and settles every one so fairly that both sides go home pleased.",
      for_you: "The last case is Hens against Fox. She is fair about that too.",
    }
    :prophecy => Tale {
      title: "The End of the World",
      for_her: "She announces, with regret, that the world will end at four. At five the wood comes down from the hill and has words with her.",
      for_you: "For an hour, every larder stood open.",
    }
    :lecture => Tale {
      title: "The Lecture on Humility",
      for_her: "She speaks for three hours on how little she thinks of herself. By the end the audience agrees.",
      for_you: "You have been given a seat in the front row.",
    }
    :moonrise => Tale {
      title: "The Second Moon",
      for_her: "She gives the moon the night off, and flies up to shine in its place. Several moths are lost, and she is blamed.",
      for_you: "It is the darkest night in years, and you have a lovely time.",
    }
    :statue => Tale {
      title: "The Great Work",
      for_her: "She builds something tall out of wire and stolen spoons. Nobody knows what it is, but nobody can walk past it.",
      for_you: "It is you. She has made you look honest.",
    }
    :concert => Tale {
      title: "The Song",
      for_her: "She summons the wood, closes her eyes, and sings. In the silence afterward a small rabbit asks whether the lady is hurt.",
      for_you: "It is just what you planned. You had not planned on her looking to you for the applause.",
    }
    :opera => Tale {
      title: "The Opera",
      for_her: "She sings all five acts, and all the parts. When she opens her eyes there is nobody left but a snail, who is hurrying.",
      for_you: "You stay to the end, behind a tree, with moss in your ears.",
    }
    :royal_concert => Tale {
      title: "The Command Performance",
      for_her: "She orders the wood to attend, and sings at it. The revolution begins during the second verse.",
      for_you: "They know very well who put her up to it.",
    }
    :comic_song => Tale {
      title: "The Ballad of the Fox",
      for_her: "She has no voice at all, so she sings a funny song, about a fox who thought he was fooling a crow. The wood roars for it again.",
      for_you: "It has eleven verses and gets you exactly. You join in the chorus.",
    }
    :encore => Tale {
      title: "The Encore",
      for_her: "She is sure that the wood wants more, and sings it again, with all the voice that she has. The swallows leave early this year.",
      for_you: "Her branch is directly above your bed.",
    }
    :by_request => Tale {
      title: "By Request",
      for_her: "They come from the next wood to hear the ballad. She has added a verse.",
      for_you: "You take the tickets, and are asked to do the voice.",
    }
  }
}
