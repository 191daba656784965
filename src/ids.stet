// Each kind of id has its own type, so that two can't be swapped.
import json { Json }
import sql { Row }

pub type MemberId = distinct Int
pub MemberId is Json
pub MemberId is Row

// Folders, files and comments are numbered together.
pub type NodeId = distinct Int
pub NodeId is Json
pub NodeId is Row

pub fn oldest_first(node_ids: [NodeId]) -> List<NodeId> { node_ids.sorted_by(id => Int(id)) }

pub type LinkId = distinct Int
pub LinkId is Json
pub LinkId is Row

pub type ProposalId = distinct Int
pub ProposalId is Json
pub ProposalId is Row

// The reply to a request that adds something.
pub data Added<T> { id: T }
pub Added<T: Json> is Json
