import audiences { Audience, Category, Message, Value, render }

// The reader's policy treats each of these categories as its name says, and masks accounts.
pub const shown = Category("shown")
pub const account = Category("account")
pub const general = Category("general")
pub const omitted = Category("omitted")

// The omitted value that most tests leave a gap with.
pub const x = omitted.tag("secret")

pub fn reader() -> Audience {
  Audience("reader", [(shown, :show), (account, :mask), (general, :generalize("something"))])
}

pub fn rendered(message: Message) -> Text { render([message], reader()).text() }

// The rest are for tests that have an audience of their own.
pub const error = Category("error")
pub const person = Category("person")

pub fn outside(text: Str, naming: [Value] = []) -> Value { error.tag(text).as_outside_text(naming) }

pub fn texts(document: [Message], audience: Audience) -> List<Text> {
  render(document, audience).messages
}

// The withheld list as it prints, with each entry after its message's index.
pub fn entries(document: [Message], audience: Audience) -> List<Text> {
  render(document, audience).withheld.map(entry => "{entry.message} {entry}")
}
