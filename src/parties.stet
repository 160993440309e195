// A party is one person, or a family that's served together under one number.
import ./services { Members }

pub type Number = distinct Int

pub data Party { members: Members }
