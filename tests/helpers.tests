import audiences { Audience, Category, Message, render }

// The reader's policy treats each of these categories as its name says, and masks accounts.
pub const shown = Category("shown")
pub const account = Category("account")
pub const general = Category("general")
pub const omitted = Category("omitted")

pub fn reader() -> Audience {
  Audience("reader", [(shown, :show), (account, :mask), (general, :generalize("something"))])
}

pub fn rendered(message: Message) -> Text { render([message], reader()).text() }
