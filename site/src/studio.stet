// The design that's being worked on, and what follows from it.
import ./design { Design, welcome }

pub var current: Design = welcome

pub live plait = @current.plait()
pub live bell = @current.bell()
pub live line = @current.line()
