// Lists and checks the moves of draughts variants whose rules are programs.
//
// Write each `Rule` from instructions, give the rules to a `Variant`, and start a `Game` of it.
// rules.stet has the usual rules, and variants.stet the well-known variants.

pub module

import ./src/board
import ./src/counting
import ./src/game
import ./src/history
import ./src/move
import ./src/outcome
import ./src/position
import ./src/priority
import ./src/record
import ./src/referee
import ./src/rule
import ./src/variant
import ./src/verifier

// Boards and pieces.
pub type Board = board.Board
pub type Length = board.Length
pub type Pattern = board.Pattern
pub type Naming = board.Naming
pub type Square = board.Square
pub type Direction = board.Direction
pub type Zone = board.Zone
pub type Side = board.Side
pub type Kind = position.Kind
pub type Piece = position.Piece

pub const man: Kind = position.man
pub const king: Kind = position.king

// Building a variant.
pub type Rule = rule.Rule
pub type Instruction = rule.Instruction
pub type Condition = rule.Condition
pub type Removal = rule.Removal
pub type Variant = variant.Variant
pub type Powers = variant.Powers
pub type Promotion = variant.Promotion
pub type Priority = priority.Priority
pub type Draws = outcome.Draws
pub type Flaw = variant.Flaw
pub type RuleFlaw = verifier.RuleFlaw
pub type Purpose = verifier.Purpose

// Playing it.
pub type Game = game.Game
pub type Position = position.Position
pub type BadPosition = position.BadPosition
pub type Move = move.Move
pub type Effects = move.Effects
pub type Rejection = referee.Rejection
pub type TooManyPositions = counting.TooManyPositions
pub type NothingToTakeBack = history.NothingToTakeBack
pub type Outcome = outcome.Outcome
pub type Draw = outcome.Draw
pub type Fault = record.Fault
pub type FaultReason = record.FaultReason
