// The user's functions, which give a program's values and actions their meaning.
part of lockstep

// These are stored functions, so they can have no effects. Give only those that the program needs.
// If one refuses, so does the step.
pub data Rules<S, V, A> {
  // These give the results of the expression `:compute` and the condition `:decide`. They return
  // none to refuse, as they do by default, such as for arguments of the wrong type.
  compute: fn(A, [V]) -> V? = compute_nothing,
  decide: fn(A, [V]) -> Bool? = decide_nothing,
  // Whether a signal may have a value. It's asked about initial values, inputs, and all that's sent
  // or merged. By default, any value fits.
  fits: fn(S, V) -> Bool = fits_anything,
  // Combines two values that are sent to a signal in one instant, or returns none to refuse them,
  // as it does by default. Branches can be reordered only if this is associative and commutative,
  // where a refusal at any stage counts as refusing them all.
  merge: fn(S, V, V) -> V? = merge_nothing,
}

fn compute_nothing<A, V>(_action: A, _arguments: [V]) -> V? { none }
fn decide_nothing<A, V>(_action: A, _arguments: [V]) -> Bool? { none }
fn fits_anything<S, V>(_signal: S, _value: V) -> Bool { true }
fn merge_nothing<S, V>(_signal: S, _a: V, _b: V) -> V? { none }
