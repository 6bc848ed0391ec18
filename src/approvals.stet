// A customer approves or declines a line's substitutes, while the order is being picked.
import error
import json { Json }
import server/db { Tx }
import server/http
import server/verbs { Verbs }
import ./access { Customer }
import ./orders { LineView }
import ./picked_lines { Answer }
import ./records

pub fn add_routes(edit router: http.Router<Text>) {
  router.change("POST /orders/:id/lines/:number/answer", answer_line)
}

data NewAnswer is Json { revision: Int, answer: Answer }

fn answer_line(customer: Customer, edit tx: Tx, id: Int, number: Int, new: NewAnswer) -> LineView {
  opened = access.lock_order(edit tx, customer.user, id, :picking)
  var picked = records.picked_line(edit tx, opened, number)
  picked.give_answer(new.revision, new.answer) catch reason {
    message: error.Sentence = match reason {
      :picks_changed => "The picks have changed since that revision, so look at them again."
      :no_substitute => "That line has no substitute."
    }

    fail error.conflict(message, code: "{reason}")
  }

  records.save_answer(edit tx, opened, picked)
  orders.line_view(picked)
}
