# Notes

## Open questions about the spec
- **Does an optional feature that can't work on a device stop the install?** Here it doesn't. The
  feature is left out whole, and the list says why. Only the base's pieces are always required.
- **Does a feature count toward "fully available"?** Here it does. If the base has 64-bit and 32-bit
  code and a feature has only 32-bit, a device that runs both gets 32-bit throughout. If two features
  each work but share no processor type, the tester gets an explanation, and chooses which to drop.
- **When is a build complete?** The spec doesn't say, and a list made during the uploads could be
  partial. Here a build machine publishes the build, which freezes it. There are no lists before that.
- **Is a language a required piece?** Here only if the module says so. Otherwise its main piece is
  taken to hold default text.
- **Who may do what?** The spec names three kinds of people, and no sign-in. Here each has tokens.
  Build machines change builds, lab staff change devices, and all three may read everything.

## Rules that must always hold
1. My download list has exactly one base.
2. Every piece on my list is from the build that I picked, and a published build never changes.
3. All the native code on my list is for one processor type: the one that my device likes best among
   those that everything on the list has code for.
4. If a piece that I need is missing, I'm told what, and I never get part of a list.
5. I get just the pieces that fit my device's hardware and languages.
6. The reports agree with the lists that the devices would really get.
7. Only build machines change builds, and only lab staff change devices.
