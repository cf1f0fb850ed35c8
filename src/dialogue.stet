// One rider's conversation. Nothing here waits or reaches another rider.
import ./fit { Fit, Scribble }
import ./network { JunctionId, Network, Number }
import ./proposal { Proposal, propose }
import ./refusal { Refusal }
import ./reply
import ./request { Request }
import ./ride { Ride }

// What the rider was last asked, and hasn't answered yet.
type Question = which_fit(scribble: Scribble, options: List<Fit>) | confirm(Proposal)

pub type Dialogue { network: Frozen<Network>, question: Question? = none, ride: Ride? = none }

pub fn Dialogue.new(network: Frozen<Network>) -> Dialogue { Dialogue { network } }

pub fn Dialogue.is_riding(self) -> Bool { @ride is some(ride) and not ride.has_arrived() }

pub fn Dialogue.respond(edit self, request: Request) -> Text {
  match request {
    :plan(scribble) => {
      if not @network.junctions.any(each => scribble.may_start_at(each)) { fail Refusal.no_area }
      @search(scribble, [])
    }
    :pick(choice) => @pick(choice)
    :yes => @confirm()
    :no => {
      if @question is none { fail Refusal.not_asked }
      @question = none
      reply.ok
    }
    :sign(number) => @report(number)
    :next => reply.progress(@ride else fail Refusal.not_riding)
    :places(number) => {
      ids = @network.numbered(number)
      if ids.is_empty() { fail Refusal.no_junction }
      reply.places(@network, ids)
    }
    :help => reply.help
    :quit => reply.goodbye
  }
}

fn Dialogue.pick(edit self, choice: Int) -> Text {
  match @question else fail Refusal.not_asked {
    :which_fit(scribble, options) => {
      picked = options[option_index(choice, options.size)]
      if picked.is_whole { @offer(picked) } else { @search(scribble, picked.junctions()) }
    }
    :confirm(_) => fail Refusal.not_asked
  }
}

fn option_index(choice: Int, option_count: Size) -> Size {
  if not 1 <= choice <= option_count { fail Refusal.no_such_option }
  choice - 1
}

// ## Planning

fn Dialogue.search(edit self, scribble: Scribble, begun: [JunctionId]) -> Text {
  options = fit.find(@network, scribble, begun)
  if options.is_empty() { fail Refusal.no_fit }
  if options is [only] { return @offer(only) }
  @question = :which_fit(scribble, options)
  reply.which_fit(@network, options)
}

fn Dialogue.offer(edit self, whole: Fit) -> Text {
  proposed = propose(@network, whole.visits) catch closure {
    return reply.blocked(@network, closure)
  }

  @question = :confirm(proposed)
  reply.confirm(proposed)
}

fn Dialogue.confirm(edit self) -> Text {
  some(:confirm(proposed)) = @question else fail Refusal.not_asked
  @continue_on(Ride(proposed.route))
}

// ## Riding

fn Dialogue.report(edit self, sign: Number) -> Text {
  // A bare number may have been meant as an answer.
  if @question is not none { fail Refusal.answer_first }
  ride = @ride else fail Refusal.not_riding
  @continue_on(ride.advanced(ride.links_to_expected(sign) else fail Refusal.no_junction))
}

fn Dialogue.continue_on(edit self, ride: Ride) -> Text {
  @ride = ride
  @question = none
  reply.progress(ride)
}
