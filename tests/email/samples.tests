// The forms and lines that several of the email tests share.

pub const feedback = """
  Name: ______
  (as it is on
  your card)
  Member? [ ] Yes [ ] No

  What could we do better?
  """

pub const sign_up = "Name: ________\n\nTeam: ________\n\nDiet: ________"

pub const introduction = "On Monday, Sam wrote:"
