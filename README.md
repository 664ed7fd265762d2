# Finnish Noun Tables

Makes Finnish noun tables and practice sheets from composed spelling rules, and checks every form
against the older Python module that it replaces.
