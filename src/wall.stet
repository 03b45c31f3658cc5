// The wall of masks. All of this is in plain view of the player.
import ./story { Detail, Habit, Quirk }

// A face has the same quirk in every case. Each starts with its own letter, so that one key names
// it.
pub table Face | title: Str | quirk: Quirk {
  bat          | "Bat"      | :reverses
  cat          | "Cat"      | :reverses
  echo         | "Echo"     | :repeats
  fox          | "Fox"      | :reverses
  goat         | "Goat"     | :exaggerates
  imp          | "Imp"      | :reverses
  king         | "King"     | :exaggerates
  moon         | "Moon"     | :reverses
  owl          | "Owl"      | :repeats
  pig          | "Pig"      | :exaggerates
  ram          | "Ram"      | :exaggerates
  sun          | "Sun"      | :exaggerates
}

// A mask's position in its wall's list.
pub type Place = Size

pub data Mask {
  face: Face,
  row: u8,
  column: u8,
  habit: Habit,
  // The details that it's willing to talk about.
  speaks_of: List<Detail>,
  // A suspect won't say who told it.
  is_suspect: Bool,
}

pub fn Mask.is_beside(self, other: Mask) -> Bool {
  (Int(@row) - Int(other.row)).abs() + (Int(@column) - Int(other.column)).abs() == 1
}

// A mask can be asked what it heard about a detail, or who told it.
pub type Topic = detail(Detail) | teller

pub const topics: [Topic; 4] = [:detail(:thief), :detail(:loot), :detail(:hour), :teller]

pub fn Mask.answers(self, topic: Topic) -> Bool {
  match topic {
    :detail(detail) => @speaks_of.has(detail)
    :teller => not @is_suspect
  }
}

pub data Question { place: Place, topic: Topic }

pub data Wall { masks: List<Mask> }

pub fn Wall.is_available(self, question: Question) -> Bool {
  question.place < @masks.size and @masks[question.place].answers(question.topic)
}

pub fn Wall.available_questions(self) -> List<Question> {
  claim every question in result { @is_available(question) }
  claim every question: Question {
    if @is_available(question) { result.has(question) }
  }

  var questions = List<Question>()
  for place, mask in @masks {
    for topic in topics {
      if mask.answers(topic) { questions.push(Question { place, topic }) }
    }
  }

  questions
}

pub fn Wall.name(self, place: Place) -> Str { @masks[place].face.title }
