# fountain
A fountain code, for sending a book over a one-way broadcast. SPEC.md says what it's to do.
