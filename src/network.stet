// The messages that are on their way. Each stays until it's forgotten, so it can be delivered at
// any time, several times or never.
import ./messages { Message }

pub type MessageId = Size

// Messages are numbered from 0, in the order that they were sent.
pub type Network {
  pub readonly in_flight: Map<MessageId, Message> = Map(),
  pub readonly sent_count: Size = 0,
}

pub fn Network.new() -> Network { Network {} }

pub fn Network.send(edit self, take message: Message) {
  @in_flight[@sent_count] = message
  @sent_count += 1
}

pub fn Network.send_all(edit self, messages: [Message]) {
  claim every id, message in @in_flight {
    (old @in_flight).get(id) == message or messages.has(message)
  }

  for message in messages { @send(message) }
}

pub fn Network.forget(edit self, id: MessageId) { _ = @in_flight.swap_remove(id) }
