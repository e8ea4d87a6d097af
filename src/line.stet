// The queries that are waiting to be answered, in the order that they came.
import net
import tasks
import ./packets { HistoryQuery, Query }

const max_waiting = 1_024  // Any more are dropped, and their senders ask again.

const joined = tasks.Notify.new()

pub type Asked = credit(Query) | history(HistoryQuery)

pub data Question { sender: net.Peer, asked: Asked }

pub type Waiting { questions: List<Question> = [] }
  // Copies of a query take one place between them, whoever sends them.
  claim every j in 0..@questions.size {
    every i in 0..j { @questions[i].asked != @questions[j].asked }
  }

fn Waiting.join(edit self, question: Question) {
  // A query goes to the back, unless the line has a copy of it or is full of different ones.
  claim @questions
    == if (old @questions).size >= 1_024
        or (old @questions).any(other => other.asked == question.asked) {
          old @questions
        } else {
          old @questions + [question]
        }

  is_copy = @questions.any(other => other.asked == question.asked)
  if is_copy or @questions.size >= max_waiting { return }
  @questions.push(question)
  joined.wake_all()
}

fn Waiting.take_first(edit self) -> Question? {
  claim old @questions == if result is some(first) { [first] + @questions } else { [] }

  if @questions.is_empty() { none } else { @questions.remove(0) }
}

pub fn empty() -> Waiting { Waiting {} }

pub shared port Line = Waiting { join, take_first }

// Waits for a query, and takes it out of the line.
pub fn next() -> tasks.Next<Question> { joined.wait_for_item(() => Line.take_first()) }
