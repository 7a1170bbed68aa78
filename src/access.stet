// Who is calling, and which rows they may reach. A statement takes each table from one of these
// functions, and the library adds the owner's condition, so a handler can't forget it.

import error
import json { Json }
import keys
import sql { Row }
import server/auth
import server/http { MaybeStaff, SignedIn, Staff }
import server/tables
import server/verbs
import ./countries { CountryRow, RuleRow }

// ## Callers

// In order of rank, since the library knows a role by its number.
pub type Role = client | adviser
pub Role is Json
pub Role is Row

// An account, and the stored token that a request signed in with. The admin has none.
pub data Identity { account: Int, token_hash: [u8; 32]? }

pub type Adviser = Staff<Identity>

// The first migration adds this account, which is an adviser's.
const admin_id = 1

pub check Admin { pub readonly adviser: Adviser }

pub Admin is verbs.Caller<Identity> {
  checks = ["admin"]
  fn admit(take by: Adviser, _given: (), edit _tx: verbs.NoDatabase) -> Admin {
    if by.id.account != admin_id { fail error.forbidden() }
    Admin { adviser: by }
  }
}

// An adviser who could add another could keep its token, and so outlast their own dismissal.
pub fn may_add(adviser: Adviser, role: Role) -> Bool {
  match role {
    :client => true
    :adviser => adviser.id.account == admin_id
  }
}

data TokenOwner is Row { id: Int, role: Role }

// The admin's token is a setting. Every other is stored, as its hash.
pub fn sign_in(request: http.SignInRequest, admin_token: keys.Key) -> auth.SignIn<Identity> {
  proof = auth.verify_key("ADMIN_TOKEN", request.bearer(), admin_token) catch e {
    return auth.key_unavailable(e)
  }

  if proof is not none {
    return auth.by_proof_lookup_with_id(
      proof,
      _ => :found(Identity { account: admin_id, token_hash: none }, Int(Role.adviser)),
      identity => "{identity.account}",
    )
  }

  auth.by_hash_with_id(request.bearer(), find_holder, identity => "{identity.account}")
}

fn find_holder(take token_hash: [u8; 32]) -> auth.LookupResult<Identity> {
  owner = Accounts.whole().find_by_token<TokenOwner>("token_hash", token_hash) else return :unknown
  :found(Identity { account: owner.id, token_hash }, Int(owner.role))
}

// ## Accounts and countries

pub type Accounts {}

Accounts is tables.OfMember {
  name = "account"
  member_column = "id"
}

pub fn accounts(adviser: Adviser) -> sql.Writable<Accounts, sql.Everyone> {
  Accounts.whole().for_staff(adviser)
}

pub fn own_account(user: SignedIn<Identity>) -> sql.Writable<Accounts> {
  Accounts.writable(user.owner())
}

pub type Countries {}

Countries is tables.Unowned {
  name = "country"
  Public = CountryRow
}

pub type CountryRules {}

CountryRules is tables.Unowned {
  name = "rule"
  Public = RuleRow
}

pub fn all_countries() -> sql.Rows<CountryRow> { Countries.readable() }

pub fn all_rules() -> sql.Rows<RuleRow> { CountryRules.readable() }

pub fn editable_countries(adviser: Adviser) -> sql.Writable<Countries, sql.Everyone> {
  Countries.whole().for_staff(adviser)
}

pub fn editable_rules(adviser: Adviser) -> sql.Writable<CountryRules, sql.Everyone> {
  CountryRules.whole().for_staff(adviser)
}

// ## Cases

pub type Cases {}

Cases is tables.OfMember {
  name = "client_case"
  member_column = "client_id"
}

pub type People {}

People is tables.OfParent {
  Parent = Cases
  name = "person"
  outlives = ["born_in"]  // It's a Handle, but not a person's or a record's.
  parent_column = "case_id"
}

pub type Parentages {}

Parentages is tables.OfParent {
  Parent = Cases
  name = "parentage"
  parent_column = "case_id"
}

pub type Events {}

Events is tables.OfParent {
  Parent = Cases
  name = "event"
  outlives = ["handle", "country"]  // Nor are these.
  parent_column = "case_id"
}

pub type Records {}

Records is tables.OfParent {
  Parent = Cases
  name = "record"
  parent_column = "case_id"
}

pub type Searches {}

Searches is tables.OfParent {
  Parent = Cases
  name = "search"
  outlives = ["country"]
  parent_column = "case_id"
}

// An adviser reads every case, and a client reads their own.
pub fn seen_cases(user: MaybeStaff<Identity>) -> sql.Rows<Cases> {
  adviser = user.staff else return Cases.readable(user.caller.owner())
  Cases.whole().for_staff(adviser).read_only()
}

// Only a case's owner changes it.
pub fn own_cases(owner: SignedIn<Identity>) -> sql.Writable<Cases> { Cases.writable(owner.owner()) }

// The rows of one case. There are none if the caller can't reach it.
pub data FamilyRows {
  people: sql.Rows<People>,
  parentages: sql.Rows<Parentages>,
  events: sql.Rows<Events>,
  records: sql.Rows<Records>,
  searches: sql.Rows<Searches>,
}

fn seen_as_parents(user: MaybeStaff<Identity>) -> sql.Parents<Cases> {
  adviser = user.staff else return Cases.as_parents(user.caller.owner())
  Cases.whole().for_staff(adviser).as_parents()
}

pub fn seen_family(user: MaybeStaff<Identity>, case_id: Int) -> FamilyRows {
  cases = seen_as_parents(user)
  FamilyRows {
    people: People.under(cases).readable().where("case_id = {case_id}"),
    parentages: Parentages.under(cases).readable().where("case_id = {case_id}"),
    events: Events.under(cases).readable().where("case_id = {case_id}"),
    records: Records.under(cases).readable().where("case_id = {case_id}"),
    searches: Searches.under(cases).readable().where("case_id = {case_id}"),
  }
}

pub data OtherFamilies { people: sql.Rows<People>, records: sql.Rows<Records> }

// A client gets just their own, since even a case's number would tell them who is in it.
pub fn seen_other_families(user: MaybeStaff<Identity>, case_id: Int) -> OtherFamilies {
  cases = seen_as_parents(user)
  OtherFamilies {
    people: People.under(cases).readable().where("case_id <> {case_id}"),
    records: Records.under(cases).readable().where("case_id <> {case_id}"),
  }
}

pub data OwnFamily {
  people: sql.Writable<People>,
  parentages: sql.Writable<Parentages>,
  events: sql.Writable<Events>,
  records: sql.Writable<Records>,
  searches: sql.Writable<Searches>,
}

pub fn OwnFamily.read_only(self) -> FamilyRows {
  FamilyRows {
    people: @people.read_only(),
    parentages: @parentages.read_only(),
    events: @events.read_only(),
    records: @records.read_only(),
    searches: @searches.read_only(),
  }
}

pub fn own_family(owner: SignedIn<Identity>, case_id: Int) -> OwnFamily {
  cases = Cases.as_parents(owner.owner())
  OwnFamily {
    people: People.under(cases).writable().under_parent(case_id),
    parentages: Parentages.under(cases).writable().under_parent(case_id),
    events: Events.under(cases).writable().under_parent(case_id),
    records: Records.under(cases).writable().under_parent(case_id),
    searches: Searches.under(cases).writable().under_parent(case_id),
  }
}
