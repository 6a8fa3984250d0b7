fn kinds(statement: Str) -> List<Kind> { split(statement).map(token => token.kind) }

expect kinds(" Vol. 3–v19?") == [:volume, :number(3), :dash, :volume, :number(19), :doubt, :end]
expect kinds("") == [:end]
expect split("v.3 bound") fails Unreadable { offset: 4, problem: :unknown_word }
expect split("v.3é") fails Unreadable { offset: 3, problem: :unknown_word }
expect split("v.0") fails Unreadable { offset: 2, problem: :bad_number }
expect split("v.1000000") fails Unreadable { offset: 2, problem: :bad_number }
expect split("v.99999999999999999999") fails Unreadable { offset: 2, problem: :bad_number }
