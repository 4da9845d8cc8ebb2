// The text that players read. Each page is whole lines, without the last one's line ending.

pub const greeting = """
  REPLIES ARRIVE FIRST
  A post office where the answers come before their letters.
  Type help to learn how it works.
  """

pub const help = """
  join NAME PASSWORD    become a correspondent
  login NAME PASSWORD   come back as one
  quit                  leave
  """
