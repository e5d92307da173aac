// The questionnaire. Answers are saved by these cases, so reword one freely, but don't give it a
// new meaning.

pub table Question | english: Str                                 | hindi: Str {
  source           | "What puts the most smoke or dust in the air near your home?" | "आपके घर के आसपास सबसे ज़्यादा धुआँ या धूल किससे होती है?"
  burning          | "In the last week, how often did you see or smell garbage burning?" | "पिछले हफ़्ते आपने कितनी बार कूड़ा जलते देखा या उसकी गंध महसूस की?"
  outdoors         | "On a usual day, how long are you outdoors or on the road?" | "आम दिन में आप कितनी देर बाहर या सड़क पर रहते हैं?"
  symptoms         | "In the last week, how often did you have a cough, stinging eyes or trouble breathing?" | "पिछले हफ़्ते आपको कितनी बार खाँसी, आँखों में जलन या साँस की तकलीफ़ हुई?"
  fuel             | "What does your household mainly cook with?" | "आपके घर में खाना ज़्यादातर किस पर बनता है?"
  priority         | "What should be fixed first in your area?"   | "आपके इलाक़े में सबसे पहले क्या ठीक होना चाहिए?"
}

pub table Choice    | english: Str                           | hindi: Str {
  traffic           | "Traffic"                              | "गाड़ियाँ"
  dust              | "Building work or road dust"           | "निर्माण कार्य या सड़क की धूल"
  garbage           | "Burning garbage"                      | "कूड़ा जलाना"
  factories         | "Factories or generators"              | "फ़ैक्टरियाँ या जनरेटर"
  no_days           | "Never"                                | "कभी नहीं"
  some_days         | "On some days"                         | "कुछ दिन"
  every_day         | "Every day"                            | "रोज़"
  under_an_hour     | "Under an hour"                        | "एक घंटे से कम"
  a_few_hours       | "1 to 4 hours"                         | "1 से 4 घंटे"
  many_hours        | "Over 4 hours"                         | "4 घंटे से ज़्यादा"
  gas               | "LPG or piped gas"                     | "सिलेंडर या पाइप वाली गैस"
  electricity       | "Electricity"                          | "बिजली"
  solid_fuel        | "Wood, coal or dung cakes"             | "लकड़ी, कोयला या उपले"
  stop_burning      | "Collect garbage and stop the burning" | "कूड़ा उठे और जलना बंद हो"
  settle_dust       | "Pave roads and cover building sites"  | "सड़कें पक्की हों और निर्माण स्थल ढके जाएँ"
  more_buses        | "More buses and less traffic"          | "बसें बढ़ें और ट्रैफ़िक घटे"
  inspect_factories | "Inspect factories"                    | "फ़ैक्टरियों की जाँच हो"
  other             | "Something else"                       | "कुछ और"
  unsaid            | "Can't say, or would rather not"       | "पता नहीं, या बताना नहीं चाहते"
}

pub fn Question.choices(self) -> List<Choice> {
  match self {
    :source => [:traffic, :dust, :garbage, :factories, :other, :unsaid]
    :burning | :symptoms => [:no_days, :some_days, :every_day, :unsaid]
    :outdoors => [:under_an_hour, :a_few_hours, :many_hours, :unsaid]
    :fuel => [:gas, :electricity, :solid_fuel, :other, :unsaid]
    :priority => [:stop_burning, :settle_dust, :more_buses, :inspect_factories, :other, :unsaid]
  }
}

// The others are about the person who answers.
pub fn Question.is_about_household(self) -> Bool { self is :fuel }

pub data Answer { key question: Question, choice: Choice }
  where question.choices().has(choice), "Choose one of this question's answers."

pub type Answers = List<Answer>
  where it.map(answer => answer.question) == Question.all, "Answer each question once."
