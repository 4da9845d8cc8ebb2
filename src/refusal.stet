// Every reason that the post office gives for turning a request down. A refusal changes nothing.
pub type Refusal =
  | not_a_command
  | usage(Text)
  | unreadable
  | bad_name
  | name_taken
  | weak_password
  | wrong_password
  | busy

pub fn Refusal.explanation(self) -> Text {
  match self {
    :not_a_command => "that isn't a command. Type help to see them."
    :usage(form) => "the form is: {form}"
    :unreadable => "a line has to be UTF-8 text with no control characters."
    :bad_name => "a name is 2 to 20 of the letters a to z, digits and underscores."
    :name_taken => "that name is taken. If it's yours, use login."
    :weak_password => "a password needs 8 characters or more, and can't be a common one."
    :wrong_password => "the name or the password is wrong."
    :busy => "the post office can't see to that now. Try again later."
  }
}
