# Notes

## Open questions
- Is an environment "disturbed" if its value stays the same, but would come from another file after
  the edit? Here it's mentioned, but only a changed value counts when the layers are compared.
- The spec asks for limits on size and depth, and gives no numbers. Those in README.md are my choice.

## Rules that must always hold
1. The file that's named as a setting's source is the one whose value won, however deep the setting is.
2. I see every value that was overridden, in order, and none that wasn't.
3. If I make the suggested edit, my environment gets the value that I asked for.
4. No other environment changes unless I was told beforehand, and no other layer would change fewer.
5. A broken or missing file, a wrong type or a misspelled key is an error. It never quietly lets a
   lower layer win.
6. Whatever Python returns, a document that's too large or too deep is refused.
