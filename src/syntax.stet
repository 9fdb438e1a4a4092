// A model as it's written. Each `at` is a byte offset in its source.
import ./arithmetic { Binary, Unary }

// Something that's wrong with a model, whether it's found by reading it or by running it.
pub data Mistake { at: Size, message: Text }

pub data Name { text: Text, at: Size }

// A name by itself, or one cell of an array.
pub data Reference { name: Name, indexes: List<Expression> }

pub data Call { name: Name, arguments: List<Expression> }
pub data Link { operator: Binary, operand: Expression }

// Operators of one precedence form a flat chain, so that a long formula doesn't make a deep tree.
pub type Expression =
  | number(F64)
  | reference(Reference)
  | call(Call)
  | unary(Unary, Expression)
  | chain(first: Expression, links: List<Link>)
  | all_of(List<Expression>)
  | any_of(List<Expression>)

pub data Branch { condition: Expression, body: List<Statement> }
pub type PrintItem = label(Text) | value(Expression)

pub data Statement { at: Size, action: Action }

pub type Action =
  | constant(Name, Expression)
  | value(Name, Expression)
  | variable(name: Name, extents: List<Expression>, initial: Expression)
  | function(name: Name, parameters: List<Name>, body: List<Statement>)
  | assign(Reference, Expression)
  | compound_assign(Reference, Link)  // `+=` and its like.
  | call(Call)
  | choose(branches: List<Branch>, otherwise: List<Statement>?)
  | for_loop(index: Name, from: Expression, to: Expression, body: List<Statement>)
  | while_loop(Branch)
  | leave_loop
  | leave_function(Expression?)
  | print(List<PrintItem>)

// Two formulas are *written alike* if they have the same tree, wherever each is in the source.
pub fn Expression.is_like(self, other: Expression) -> Bool {
  match self {
    :number(a) => other is :number(b) and a == b
    :reference(a) => other is :reference(b) and a.is_like(b)
    :call(a) =>
      other is :call(b) and a.name.text == b.name.text and are_alike(a.arguments, b.arguments)
    :unary(operator, a) =>
      other is :unary(other_operator, b) and operator == other_operator and a.is_like(b)
    :chain(first, a) => {
      other is :chain(other_first, b)
        and first.is_like(other_first)
        and a.size == b.size
        and every i in 0..a.size {
          a[i].operator == b[i].operator and a[i].operand.is_like(b[i].operand)
        }
    }
    :all_of(a) => other is :all_of(b) and are_alike(a, b)
    :any_of(a) => other is :any_of(b) and are_alike(a, b)
  }
}

pub fn Reference.is_like(self, other: Reference) -> Bool {
  @name.text == other.name.text and are_alike(@indexes, other.indexes)
}

pub fn are_alike(a: [Expression], b: [Expression]) -> Bool {
  a.size == b.size and every i in 0..a.size { a[i].is_like(b[i]) }
}

// Every name that the expression reads or calls.
pub fn Expression.names(self) -> List<Text> {
  match self {
    :number(_) => []
    :reference(reference) => names_in(reference.indexes) + [reference.name.text]
    :call(call) => names_in(call.arguments) + [call.name.text]
    :unary(_, operand) => operand.names()
    :chain(first, links) => first.names() + links.flat_map(link => link.operand.names())
    :all_of(parts) | :any_of(parts) => names_in(parts)
  }
}

fn names_in(parts: [Expression]) -> List<Text> { parts.flat_map(inner => inner.names()) }
