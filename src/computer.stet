import json { Json }

// The three redundant flight computers.
pub type Computer = a | b | c
pub Computer is Json
