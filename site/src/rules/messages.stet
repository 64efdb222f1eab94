// What the player can say, and what each resident does about it.
import ./board { Stance, Words }
import ./people { Resident }

pub table Tone | label: Str {
  cross        | "Cross"
  kind         | "Kind"
  fond         | "Pro-kettle"
}

pub table Message | label: Str       | tone: Tone | stance: Stance | first: Str                         | second: Str {
  complain        | "Complain"       | :cross     | :neutral       | "the kettle sang Tosca until four" | "it has to stop"
  threaten        | "Threaten"       | :cross     | :neutral       | "I own a bottle of descaler"       | "I am prepared to use it"
  insinuate       | "Insinuate"      | :cross     | :neutral       | "I know whose kettle it is"        | "I will be naming names"
  invite          | "Invite to tea"  | :kind      | :neutral       | "we are all up at three anyway"    | "you must come for tea"
  earplugs        | "Offer earplugs" | :kind      | :neutral       | "there are earplugs on the stairs" | "you may take a pair"
  comfort         | "Sympathize"     | :kind      | :neutral       | "you all look so very tired"       | "you deserve a lie-in"
  praise          | "Review it"      | :fond      | :fond          | "the kettle's high C made me weep" | "it deserves a bigger stage"
  request         | "Request Wagner" | :fond      | :fond          | "the kettle is ready for Wagner"   | "I want all fifteen hours"
  confess         | "Confess"        | :fond      | :confession    | "the kettle is mine"               | "I regret nothing"
}

// The meeting counts just the messages that the desk calls pro-kettle.
claim every message: Message {
  (message.stance != :neutral) == (message.tone == :fond)
    and (message.stance == :confession) == (message == :confess)
}

pub fn Message.words(self) -> Words { Words { first: @first, second: @second } }

pub type Reaction = answer | prank | cake

// The page shows the player this much about each resident.
pub table temper(resident: Resident, tone: Tone) -> Reaction {
  :grimsby | :cross => :cake
  :grimsby | :kind  => :answer
  :grimsby | :fond  => :prank
  :pym     | :cross => :prank
  :pym     | :kind  => :cake
  :pym     | :fond  => :answer
  :dex     | :cross => :answer
  :dex     | :kind  => :prank
  :dex     | :fond  => :cake
  :rao     | :cross => :answer
  :rao     | :kind  => :cake
  :rao     | :fond  => :prank
  :valeska | :cross => :prank
  :valeska | :kind  => :answer
  :valeska | :fond  => :cake
}

// An answer is a note of its own. A prank or a cake comes with a remark.
pub type Response = answer(Words) | prank(Text) | cake(Text)

pub fn Response.reaction(self) -> Reaction {
  match self {
    :answer(_) => :answer
    :prank(_) => :prank
    :cake(_) => :cake
  }
}

pub fn response(resident: Resident, message: Message) -> Response {
  claim result.reaction() == temper(resident, message.tone)

  match resident {
    :grimsby => grimsbys_response(message)
    :pym => pyms_response(message)
    :dex => dexs_response(message)
    :rao => raos_response(message)
    :valeska => valeskas_response(message)
  }
}

fn answer(first: Str, second: Str) -> Response { :answer(Words { first, second }) }

fn grimsbys_response(message: Message) -> Response {
  match message {
    :complain => :cake("At last, a citizen.")
    :threaten => :cake("I cannot condone it. The descaler goes in cold.")
    :insinuate => :cake("An informant! One must keep their strength up.")
    :invite => answer("tea is a gathering", "it needs a permit")
    :earplugs => answer("the earplugs are a trip hazard", "I have seized them")
    :comfort => answer("I have looked like this since 1981", "no action is required")
    :praise => :prank("It was a B flat, and it was after ten.")
    :request => :prank("Fifteen hours. I am cordoning off this person.")
    :confess => :prank("I have waited all my life to use this cone.")
  }
}

fn pyms_response(message: Message) -> Response {
  match message {
    :complain => :prank("Such a tone. Gerald will keep an eye on them.")
    :threaten => :prank("Threats, in this house! Gerald does not blink, you know.")
    :insinuate => :prank("Nobody likes a telltale. Gerald least of all.")
    :invite => :cake("One never arrives empty-handed, even at three.")
    :earplugs => :cake("I thought they were sweets, but it was a kind thought.")
    :comfort => :cake("Somebody was brought up properly.")
    :praise => answer("my late Harold whistled just like it", "I set out his slippers")
    :request => answer("Wagner upsets the budgie", "a nice waltz would do")
    :confess => answer("the poor thing sounds hoarse", "it needs honey and lemon")
  }
}

fn dexs_response(message: Message) -> Response {
  match message {
    :complain => answer("I thought that was the pipes", "I have been sampling it")
    :threaten => answer("that is kettle murder", "I want to film it")
    :insinuate => answer("if this is about the fern", "it was like that already")
    :invite => :prank("Nobody is that nice. It's a cult.")
    :earplugs => :prank("Free earplugs? What don't they want us to hear?")
    :comfort => :prank("Tired? This is just my face.")
    :praise => :cake("Finally, someone who gets noise art.")
    :request => :cake("No idea who Wagner is, but I respect it.")
    :confess => :cake("Absolute legend.")
  }
}

fn raos_response(message: Message) -> Response {
  match message {
    :complain => answer("it peaks at 94 decibels", "so does your stomping")
    :threaten => answer("descaler only clears its throat", "it will get louder")
    :insinuate => answer("you have no evidence", "I would love to see your data")
    :invite => :cake("Three is my lunchtime. I accept.")
    :earplugs => :cake("Preventive medicine. I could cry.")
    :comfort => :cake("Nobody has asked after me since 2019.")
    :praise => :prank("They enjoy being woken? That can be arranged.")
    :request => :prank("I've set it to ring for fifteen hours.")
    :confess => :prank("One dose, at three, nightly, until symptoms stop.")
  }
}

fn valeskas_response(message: Message) -> Response {
  match message {
    :complain => :prank("A critic! I have outlived eleven of them.")
    :threaten => :prank("They tried the same on me in Naples.")
    :insinuate => :prank("Denounce an artist? These are for their career.")
    :invite => answer("I shall attend in the velvet", "I may be begged to sing")
    :earplugs => answer("I have never stopped my ears", "I wore them as earrings")
    :comfort => answer("I am not tired but tragic", "there is a difference")
    :praise => :cake("A soul! There is a soul in this building!")
    :request => :cake("They will need feeding by the third act.")
    :confess => :cake("Regret nothing, darling. I never have.")
  }
}

test "every resident can be made to answer, to retaliate and to bake" (
  resident: Resident,
  reaction: Reaction,
) {
  expect Message.all.count(message => response(resident, message).reaction() == reaction) == 3
}
