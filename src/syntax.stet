// A model as it's written. Each `at` is a byte offset in its source.
import ./arithmetic { Binary, Unary }

// Something that's wrong with a model, whether it's found by reading it or by running it.
pub data Mistake { at: Size, message: Text }

pub data Name { text: Text, at: Size }

// A name by itself, or one cell of an array.
pub data Reference { name: Name, indexes: List<Expression> }

pub data Call { name: Name, arguments: List<Expression> }
pub data Link { operator: Binary, operand: Expression }

// Operators of one precedence form a flat chain, so that a long formula doesn't make a deep tree.
pub type Expression =
  | number(F64)
  | reference(Reference)
  | call(Call)
  | unary(Unary, Expression)
  | chain(first: Expression, links: List<Link>)
  | all_of(List<Expression>)
  | any_of(List<Expression>)

pub data Branch { condition: Expression, body: List<Statement> }
pub type PrintItem = label(Text) | value(Expression)

pub data Statement { at: Size, action: Action }

pub type Action =
  | constant(Name, Expression)
  | value(Name, Expression)
  | variable(name: Name, extents: List<Expression>, initial: Expression)
  | function(name: Name, parameters: List<Name>, body: List<Statement>)
  | assign(Reference, Expression)
  | update(Reference, Link)
  | call(Call)
  | choose(branches: List<Branch>, otherwise: List<Statement>)
  | for_loop(index: Name, from: Expression, to: Expression, body: List<Statement>)
  | while_loop(Branch)
  | leave_loop
  | leave_function(Expression?)
  | print(List<PrintItem>)
